// A lead's forms for the barn on the board, and for the next one.
import editing { Draft }
import router
import widgets/toasts
import ../../share/barn { Barn }
import ../../src/barns
import ./layout { Field }
import ./no_barn { LoadList, LoadSample }

pub view BarnEditor(id: Text, barn: Barn) {
  var draft = Draft.of(barn)

  <form
    edits={edit @draft}
    key={id}
    on.submit={
      await Server.barns.update(id, form)
      toasts.show("The barn's details are saved.", kind: :success)
    }
  >
    <Field label="Name" value={edit @draft.name} required/>
    <Field label="Crane day" type="date" value={edit @draft.crane_day}/>
    <button>"Save"</button>
  </form>
}

pub view NewBarnForm() {
  <p class="row"><LoadList/><span class="muted">"or set out a king post barn:"</span></p>
  <form
    on.submit={
      await Server.barns.set_out(form)
      router.push("/")
    }
  >
    <Field label="The new barn's name" name="name" required autocomplete="off"/>
    <Field label="Its crane day, if booked" name="crane_day" type="date"/>
    <Field label="King post bents" name="bent_count" type="number" value="4" required/>
    <label><input type="checkbox" name="has_doors"/>"A doorway in each end"</label>
    <div class="row"><button class="primary">"Set it out"</button><LoadSample class="ghost"/></div>
  </form>
}
