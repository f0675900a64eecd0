import ./challenge { Challenge }
import ./loaf { Loaf }
import ./portrait { Portrait }

view Page() {
  <main>
    <h1>"Tie a Baguette in Knots"</h1>
    for challenge in Challenge.all {
      if Loaf.with_cuts(challenge.length, challenge.recipe()) is some(loaf) {
        <Portrait challenge={challenge} loaf={loaf} width={620.0} height={480.0}/>
      }
    }
  </main>
}
