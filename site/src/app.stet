// Shed in One Piece: split a dragon's seams so that its skin unrolls flat.
import icons { Icon }
import widgets/tabs
import widgets/tooltips { Tooltips }
import ./advice { Advice }
import ./bookmark
import ./dragons/clutch { Dragon }
import ./fold_control { FoldControl }
import ./frames { prefers_stillness, seconds_to_next_frame }
import ./game
import ./how_to { HowToPlay }
import ./keys
import ./legend { Forecast, Legend }
import ./picture/falling { Falling }
import ./plan_view { Figures, RugPlan }
import ./questions
import ./stage { Stage }
import ./tools { Tools }

// The cuts are whatever is saved, so these leave no way round what game.stet requires of a move.
claim never uses Storage.set except [
  game.save_move,
  game.choose,
  bookmark.save_place,
  bookmark.save_only_place,
]

claim never uses game.save_move except [game.make_harmless_move, game.insist]
claim never uses game.insist except [questions.FlagButtons]

// Only game.save_move changes the cuts or the moves to undo, and the walkthrough has no way to it.
claim never uses game.save_move except [
  Stage,
  RugPlan,
  Tools,
  keys.hear,
  questions.FlagButtons,
  advice.HintButton,
]

view Page() {
  <div class="game dark" on.keydown={keys.hear(event)}>
    <header>
      <h1>"Shed in One Piece"</h1>
      <tabs.Tabs
        id="dragons"
        aria-label="Dragons"
        items={Dragon.all}
        selected={game.dragon}
        on.select={game.choose(value)}
      >
        view label(dragon) {
          <span>{dragon.title}</span>
          if game.finished.has(dragon) {
            <small class="finished"><Icon name={icons.check}/>"shed"</small>
          } else {
            <small>"{dragon.body().mesh.faces.size} faces"</small>
          }
        }
      </tabs.Tabs>
      <HowToPlay/>
    </header>
    <tabs.Panel id="dragons"><Lair key={game.dragon}/></tabs.Panel>
    <Tooltips/>
  </div>
}

view Lair() {
  var in_motion = Falling(game.progress)
  var percent_folded = 0.0

  task let_faces_fall {
    restart on game.progress

    @percent_folded = 0.0
    goal = Falling(game.progress)
    if prefers_stillness() { @in_motion = goal }
    var last_frame = await Window.next_frame()
    while @in_motion != goal {
      seconds = await seconds_to_next_frame(edit last_frame)
      @in_motion.advance(goal, seconds)
    }
  }

  <main>
    <section class="cave">
      <div class="frame">
        <Stage falling={@in_motion} fold={@percent_folded / 100.0}/>
        <Tools/>
        <Forecast/>
        if game.progress.stage() == :clean {
          <FoldControl percent={edit @percent_folded}/>
        } else {
          <Legend/>
        }
      </div>
      <Advice/>
    </section>
    <section class="rug" aria-labelledby="rug-title">
      <h2 id="rug-title">"The rug, from above"</h2>
      <RugPlan falling={@in_motion}/>
      <Figures/>
    </section>
  </main>
}
