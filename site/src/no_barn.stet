// What a new server shows in place of the barn.
import icons { Icon }
import router
import ../../src/account
import ../../src/barns

pub view NoBarn() {
  live me = Server.account.me()

  <main class="flow narrow">
    <div class="empty">
      <Icon name={icons.house}/>
      <h1>"No barn is on the board yet"</h1>
      if @me?.may_lead == true {
        <p>"Look round a four-bent hay barn with a week of work on it, or set out your own."</p>
        <div class="row">
          <LoadSample class="primary"/>
          <a class="button" href="/plan">"Set out a barn"</a>
          <LoadList/>
        </div>
      } else {
        <p>"It will appear here as soon as the lead framer sets one out."</p>
      }
    </div>
  </main>
}

pub view LoadList() { <a class="button" href="/plan/load">"Load a timber list"</a> }

pub view LoadSample(...button) {
  <button
    type="button"
    on.click={
      await Server.barns.load_sample(Window.utc_offset_minutes())
      router.push("/")
    }
    ...
  >
    "Load the sample barn"
  </button>
}
