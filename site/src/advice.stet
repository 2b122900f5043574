// The card that says how the shed is going, and what to do next.
import ./game
import ./hints
import ./model_buttons { ModelButtons }
import ./preview
import ./questions { FlagButtons, verb_for }
import ./rules/shed { Shed }
import ./rules/trail { Move }

type Tone = plain | warning | danger | success

data Message { tone: Tone, title: Text, detail: Text }

const start_over_question = Message {
  tone: :warning,
  title: "Start over and lose this clean rug?",
  detail: "A reload would make it final.",
}

fn warning_for(move: Move, face_count: Size) -> Message {
  (subject, detail): (Str, Str) = match move {
    :cut(seam, twin) if seam != twin =>
      ("This cut", "Splitting both sides would part the orange skin from the rest.")
    :cut(_, _) =>
      ("This cut", "It's the only seam that joins the orange part to the rest of the skin.")
    else => (verb_for(move), "It would cut the orange part off from the rest of the skin again.")
  }

  Message {
    tone: :warning,
    title: "{subject} would drop {face_count.with_noun("face", "faces")}",
    detail,
  }
}

fn hint_for(hint: hints.Hint, progress: Shed) -> Message {
  Message {
    tone: :plain,
    title: if progress.seams[hint.seam] == :cut {
      "Mend the ringed cut"
    } else {
      "Split the ringed seam"
    },
    detail: "That way, a clean rug is {hint.clicks_left.with_noun("click", "clicks")} from here.",
  }
}

fn message_for(progress: Shed, name: Str, cut_count: Size) -> Message {
  match progress.stage() {
    :torn => Message {
      tone: :warning,
      title: "The skin is in {progress.piece_count()} pieces",
      detail: "Mend any cut between the orange part and the rest, and it will hang from there.",
    }
    :curved if cut_count == 0 => Message {
      tone: :plain,
      title: "{name} wants to keep this skin as a rug",
      detail: "Click a seam to split it. Drag to turn {name} round.",
    }
    :curved if progress.freed_count() == 0 => Message {
      tone: :plain,
      title: "Keep the slit going",
      detail: "A face comes free when one unbroken slit reaches all three of its corners.",
    }
    :curved => Message {
      tone: :plain,
      title: "The skin is still curved",
      detail: "Split the solid seams, and leave the dashed ones as hinges. Click a cut to mend it."
        + if progress.collisions.is_empty() {
          ""
        } else {
          " The red faces may still move apart as you cut."
        },
    }
    :tangled if progress.pins.has(:crowded) => Message {
      tone: :danger,
      title: "It's flat, but it lands on itself",
      detail: "A pink corner needs another cut. Mend a cut near one, and then split a seam into it.",
    }
    :tangled => Message {
      tone: :danger,
      title: "It's flat, but it lands on itself",
      detail: "Mend a cut beside a red face, then split a different seam, and it will fall another way.",
    }
    :clean => Message {
      tone: :success,
      title: "Shed in one piece!",
      detail: "All {progress.freed_count()} faces lie flat, and none overlap. {name} is delighted.",
    }
  }
}

pub view Advice() {
  live message = if game.flagged == :start_over {
    start_over_question
  } else if preview.suspect is some(move) and not preview.at_risk.is_empty() {
    warning_for(move, preview.at_risk.size)
  } else if hints.hint is some(hint) {
    hint_for(hint, game.progress)
  } else {
    message_for(game.progress, game.dragon.title, game.cut_count)
  }

  <div id="advice" class="advice" data-tone={@message.tone.name}>
    <div role="status">
      <h2>{@message.title}</h2>
      <p>{@message.detail}</p>
    </div>
    if game.flagged is some(move) {
      <FlagButtons move={move}/>
    } else if hints.hint is some(hint) {
      <HintButton seam={hint.seam}/>
    } else if game.printable is some(pattern) {
      <ModelButtons dragon={game.dragon} pattern={pattern}/>
    }
  </div>
}

// This is a view of its own so that app.stet can let it make moves, and not the whole card.
view HintButton(seam: Size) {
  <div class="row"><button on.click={game.press(seam)}>"Do it for me"</button></div>
}
