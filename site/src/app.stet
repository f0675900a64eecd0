import icons { Icon }
import widgets/tabs
import widgets/toasts
import ./board { Board }
import ./challenge { Challenge }
import ./cut_list { CutList }
import ./inspector { Inspector }
import ./keys
import ./offer { Offer }
import ./order { Order }
import ./shelf
import ./shop_window { ShopWindow }
import ./stage { Stage }
import ./tools { Tools }
import ./welcome { Help }
import ./workshop

view Page() {
  <div class="shop" on.keydown={keys.press(event)}>
    <header>
      <h1>"Tie a Baguette in Knots"</h1>
      <tabs.Tabs
        id="challenges"
        aria-label="Challenges"
        items={Challenge.all}
        selected={workshop.challenge}
        on.select={workshop.open(value)}
      >
        view label(challenge) {
          {challenge.title}
          if shelf.has_done(challenge) {
            <span class="done" aria-hidden="true"><Icon name={icons.check}/></span>
          }
        }
      </tabs.Tabs>
      <ShopWindow/>
      <Help/>
    </header>
    <main>
      <tabs.Panel id="challenges" class="workshop">
        <Stage/>
        <Offer/>
        <section class="counter" aria-label="Cutting board">
          <Tools/>
          <Board/>
        </section>
        <div class="side">
          <Order/>
          <Inspector/>
          <CutList loaf={workshop.loaf} selected={workshop.bench.selected}/>
        </div>
      </tabs.Panel>
    </main>
    <toasts.ToastList/>
  </div>
}
