// The lead's screen for loading a frame from a timber list.
import calls
import router
import time
import uploads { DropZone, FileButton }
import ../../share/barn { BarnName }
import ../../share/frames { Frame }
import ../../share/list_limits { most_bytes }
import ../../src/account
import ../../src/barns { Preview }
import ./drawings { LiftDrawing }
import ./layout { Field, Shell }
import ./lift_cards { hanging }

view LoadScreen() at "/plan/load" in Shell {
  live me = await Server.account.me()

  <title>"Load a timber list"</title>
  <main class="flow">
    if @me.may_lead { <Loader/> } else { <h1>"Only a lead can do that."</h1> }
  </main>
}

// These are the bytes that were previewed, so a file that's saved again can't slip in unseen.
data Chosen { file_name: Text, bytes: List<u8>, preview: Preview }

view Loader() {
  var chosen: Chosen? = none

  action choose(files: List<File>) {
    restart if running

    file = files.first() else return
    @chosen = none

    // One byte more than the limit is enough for the server to refuse it.
    bytes = await Files.read_bytes(Files.slice(file, 0, most_bytes + 1))
      else fail calls.invalid("That file couldn't be read. Choose it again.")
    preview = await Server.barns.preview_list(bytes)
    @chosen = Chosen { file_name: Files.name(file), bytes, preview }
  }

  fn load(name: BarnName, crane_day: time.Date?) {
    file = @chosen?.bytes else fail calls.invalid("Choose a file first.")
    await Server.barns.load_list(name, crane_day, file)
    router.push("/")
  }

  <h1>"Load a timber list"</h1>
  <DropZone class="empty" on.files={choose(value)}>
    <p>"Save the spreadsheet as CSV in UTF-8, with a row for each timber under these headings:"</p>
    <p><code>"lift, mark, name, width, depth, x1, y1, z1, into1, x2, y2, z2, into2"</code></p>
    <FileButton accept=".csv,text/csv" multiple={false} on.files={choose(value)}>
      "Choose a file"
    </FileButton>
  </DropZone>
  if choose.running { <p role="status">"Reading the list…"</p> }
  if @chosen is some(chosen) {
    match chosen.preview {
      :frame(frame) => <FramePreview file_name={chosen.file_name} frame={frame}/>
      :faults(faults) => <div class="alert danger faults" role="alert">
        <b>"{chosen.file_name} can't be loaded."</b>
        <ul>
          for position, fault in faults key position { <li>{fault}</li> }
        </ul>
      </div>
    }
  }
  <form on.submit={await load(form)}>
    <Field label="The new barn's name" name="name" required autocomplete="off"/>
    <Field label="Its crane day, if booked" name="crane_day" type="date"/>
    <p class="muted">
      "Nothing is saved until you confirm, and the frame can't be edited afterward."
    </p>
    <div class="row">
      <button class="primary" disabled={@chosen?.preview is not some(:frame(_))}>
        "Put it on the board"
      </button>
      <button type="button" class="ghost" on.click={router.push("/plan")}>"Cancel"</button>
    </div>
  </form>
}

view FramePreview(file_name: Str, frame: Frame) {
  <h2 role="status">
    "{file_name} has {frame.lifts.size.with_noun("lift", "lifts")}, "
    "{frame.timbers.size} timbers and {frame.joints.size.with_noun("joint", "joints")}"
  </h2>
  <ol class="preview">
    for lift in frame.lifts {
      <li>
        <div class="dark slate"><LiftDrawing frame={frame} lift={lift}/></div>
        <b>"{lift.id + 1}. {lift.name}"</b>
        <small>
          {frame.joints_in(lift.id).size.with_noun("joint", "joints")}
          " · {hanging(frame, lift) else "hangs on nothing"}"
        </small>
      </li>
    }
  </ol>
}
