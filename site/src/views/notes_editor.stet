// Where the notes are typed or pasted, beside what the page makes of them.
import uploads
import extra/code_view
import widgets/toasts
import ../editing { Draft }
import ../rules/note_line { Fault }
import ../rules/notes { ReadNotes, Uncounted }
import ../rules/sample
import ../rules/units { Unit }
import ../wording
import ./kind_icon { KindIcon, tone_of }

const largest_file = 200_000

pub view NotesEditor(opened: Draft) {
  var draft = opened
  live found = @draft.notes.read(@draft.odometer_unit)

  task keep_draft {
    restart on @draft

    editing.keep(@draft)
  }

  action open_file(file: File) {
    queue if running

    if Files.size(file) <= largest_file and await Files.read_text(file) is some(text) {
      if await editing.may_replace(@draft.notes.text) { @draft.notes.text = text }
    } else {
      toasts.show("That isn’t a short text file.", kind: :error)
    }
  }

  <main class="editor">
    <section class="stack">
      <h1>"The borrowed notes"</h1>
      <p>
        "One landmark to a line: its distance from the start, its name, then any details after commas."
      </p>
      <code_view.CodeField
        aria-label="Notes"
        placeholder={
          "A title\n0 Lower village, 2840 m\n9 Willow spring, 3080 m, pipe on the left\n19 The pass, 3620 m\n25 Culvert, shelter, water"
        }
        autofocus
        marks={marks(@draft.notes.text, @found)}
        value={edit @draft.notes.text}
      />
      // On a phone the preview is out of sight, and she could use the notes without seeing it.
      if not @found.uncounted.is_empty() {
        <p class="warning">
          "Some water or shelter may not be counted. See “How the page reads them”."
        </p>
      }
      <div class="row">
        <uploads.FileButton
          accept="text/*"
          multiple={false}
          on.files={for file in value { open_file(file) }}
        >
          "Open a text file"
        </uploads.FileButton>
        if @draft.notes.text.is_blank() {
          <button on.click={@draft.notes.text = sample.notes_text}>"Fill in an example"</button>
        }
      </div>
      <div class="units">
        <UnitField label="The notes are in" unit={edit @draft.notes.unit}/>
        <UnitField label="My odometer is in" unit={edit @draft.odometer_unit}/>
      </div>
      <label>
        <input type="checkbox" checked={edit @draft.notes.is_reversed}/>
        "They were written coming the other way"
      </label>
      <Help/>
    </section>
    <Preview found={@found} unit={@draft.odometer_unit}/>
    <footer>
      <button on.click={editing.cancel(@draft)}>"Cancel"</button>
      <button
        class="primary"
        disabled={@found.route.landmarks.size < 2}
        on.click={editing.save(@draft)}
      >
        if @found.problems.is_empty() {
          "Use these notes"
        } else {
          "Use without {@found.problems.size.with_noun("line", "lines")}"
        }
      </button>
    </footer>
  </main>
}

view UnitField(label: Str, edit unit: Unit) {
  <label>
    {label}
    <select value={edit @unit}>
      for choice in Unit.all { <option value={choice.name}>{choice.plural}</option> }
    </select>
  </label>
}

view Help() {
  <ul class="help">
    <li>
      "Springs, wells and villages count as water. Huts, inns and villages count as shelter. Add "
      <b>"water"</b>", "
      <b>"shelter"</b>", "
      <b>"no water"</b>
      " or "
      <b>"no shelter"</b>
      " to say otherwise."
    </li>
    <li>
      "Heights, such as "
      <b>"3450 m"</b>
      ", tell the climbs from the descents. Without them, add "
      <b>"up"</b>
      " or "
      <b>"down"</b>
      " for the road that leads to a landmark."
    </li>
  </ul>
}

view Preview(found: ReadNotes, unit: Unit) {
  <section class="stack preview">
    <h2>"How the page reads them"</h2>
    for problem in found.problems {
      <p class="alert danger">"Line {problem.line} {explain(problem.fault)}"</p>
    }
    if not found.uncounted.is_empty() { <Doubts uncounted={found.uncounted}/> }
    if found.route.landmarks.size < 2 {
      <p class="muted">"A route needs at least two landmarks."</p>
    }
    <ol>
      for i, landmark in found.route.landmarks key i {
        <li>
          <span class="node" data-tone={tone_of(landmark)}><KindIcon landmark={landmark}/></span>
          <span>
            <strong>{landmark.name}</strong><small>{wording.details(landmark, unit)}</small>
          </span>
          if i > 0 { <small>{landmark.approach.label}</small> }
        </li>
      }
    </ol>
  </section>
}

view Doubts(uncounted: [Uncounted]) {
  <div class="alert warning doubts">
    for i, it in uncounted key i {
      <p>"Line {it.line}, {it.name}, isn’t counted as {it.supply.name}."</p>
    }
    <p class="advice">
      "After a comma, add “water” or “shelter” to count it, or “no water” or “no shelter” to rule it out."
    </p>
  </div>
}

table explain(fault: Fault) -> Str {
  :no_distance  => "doesn’t start with a distance."
  :no_name      => "has a distance, but no name."
  :out_of_order => "has a shorter distance than a line above it. Is one of them a slip?"
}

fn marks(text: Str, found: ReadNotes) -> List<code_view.Mark> {
  lines = text.lines()
  marked = Set.of(found.problems.map(it => it.line) + found.uncounted.map(it => it.line))
  marked.keys().sorted().map(line => code_view.Mark { line, start: 0, end: lines[line - 1].size })
}
