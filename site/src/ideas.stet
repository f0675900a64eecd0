// Loaves to start from in free play.
import ./code
import ./workshop

table Idea  | title: Str  | code: Str {
  heart     | "Heart"     | "free_15.-30.6_30.30.6_45.-30.6_60.-30.6_75.-30.6_90.30.6_105.-30.6_135.30.6"
  pinwheel  | "Pinwheel"  | "free_7.30.6_15.60.6_32.30.6_40.60.6_57.30.6_65.60.6_82.30.6_90.60.6_107.30.6_115.60.6_132.30.6_140.60.6"
  corkscrew | "Corkscrew" | "free_12.60.3_26.60.3_40.60.3_54.60.3_68.60.3_82.60.3_96.60.3_110.60.3_124.60.3_138.60.3"
}

fn try_out(idea: Idea) {
  workshop.load(code.read(idea.code) else panic("an idea's cuts fit"))
}

pub view Ideas() {
  <div class="hints">
    <div class="row ideas" role="group" aria-label="Ideas">
      <span>"Start from"</span>
      for idea in Idea.all {
        <button class="ghost small" on.click={try_out(idea)}>{idea.title}</button>
      }
    </div>
  </div>
}
