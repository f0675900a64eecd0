import widgets/tabs
import widgets/toasts
import ./board { Board }
import ./challenge { Challenge }
import ./cut_list { CutList }
import ./inspector { Inspector }
import ./portrait { Portrait }
import ./tools { Tools }
import ./workshop

view Page() {
  <div class="shop">
    <header>
      <h1>"Tie a Baguette in Knots"</h1>
      <tabs.Tabs
        id="challenges"
        aria-label="Challenges"
        items={Challenge.all}
        selected={workshop.challenge}
        on.select={workshop.open(value)}
      >
        view label(challenge) { {challenge.title} }
      </tabs.Tabs>
    </header>
    <main>
      <tabs.Panel id="challenges" class="workshop">
        <section class="stage">
          <Portrait
            key={workshop.loaf}
            challenge={workshop.challenge}
            loaf={workshop.loaf}
            width={800.0}
            height={440.0}
          />
        </section>
        <section class="counter" aria-label="Cutting board">
          <Tools/>
          <Board/>
        </section>
        <div class="side">
          <Inspector/>
          <CutList loaf={workshop.loaf} selected={workshop.bench.selected}/>
        </div>
      </tabs.Panel>
    </main>
    <toasts.ToastList/>
  </div>
}
