// A finished piece, fit for the shop window.
import ./bench { Bench }
import ./challenge { Challenge }
import ./code
import ./loaf { Loaf }
import ./report { Report }

pub type Exhibit { pub readonly bench: Bench }
  // Whether it comes from the bench, from storage or from a link, it meets all of its goals.
  claim Report(@bench.challenge, @bench.loaf).is_finished()

pub fn Exhibit.of(bench: Bench) -> Exhibit? {
  claim (result is not none) == Report(bench.challenge, bench.loaf).is_finished()
  claim if result is some(exhibit) { exhibit.bench == bench }

  if Report(bench.challenge, bench.loaf).is_finished() { Exhibit { bench } } else { none }
}

pub fn Exhibit.read(text: Str) -> Exhibit? { Exhibit.of(try code.read(text)) }

pub fn Exhibit.challenge(self) -> Challenge { @bench.challenge }
pub fn Exhibit.loaf(self) -> read Loaf { @bench.loaf }
pub fn Exhibit.code(self) -> Text { code.write(@bench.challenge, @bench.loaf) }
