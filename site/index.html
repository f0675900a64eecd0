<!doctype html>
<html lang="en">
<head>
  <meta charset="utf-8">
  <meta name="viewport" content="width=device-width, initial-scale=1">
  <title>Tie a Baguette in Knots</title>
  <meta name="description" content="Slice a straight loaf on the slant, and twist it into a frame, a spiral and a knot.">
  <link rel="icon" href="/icon.svg">
  %SCRIPTS%
  %STYLES%
</head>
<body></body>
</html>
