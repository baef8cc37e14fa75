// Who has a timber, and the buttons that change that.
import avatar { Avatar }
import widgets/menus
import ../../share/boards { Board }
import ../../share/frames { Timber }
import ../../src/account { Me }
import ../../src/people
import ../../src/work
import ./joint_card { is_offered }

pub view HolderBar(board: Board, me: Me, timber: Timber) {
  fn hand_to(taker: Text?) { await Server.work.hand(board.version(), timber.id, taker) }

  <div class="row holder-bar" tabindex="-1">
    match timber.holder {
      some(holder) if holder == me.id => <p>"It's on your sawhorses"</p>
      some(holder) => {
        <Avatar name={board.names.name(holder)} aria-hidden="true"/>
        <p>"{board.names.name(holder)} has it"</p>
      }
      none => <p>"Nobody has it"</p>
    }
    if is_offered(board, me, :hand(timber.id, me.id)) {
      <button on.click={await hand_to(me.id)}>
        if timber.holder is none { "Pick it up" } else { "Take it over" }
      </button>
    }
    if is_offered(board, me, :hand(timber.id, none)) {
      <button on.click={await hand_to(none)}>"Put it down"</button>
    }
    if me.may_lead {
      <HandOverMenu holder={timber.holder} on.pick={await hand_to(value)}/>
    }
  </div>
}

view HandOverMenu(holder: Text?, on.pick: Text) {
  live everyone = Server.people.list()
  live takers = (@everyone else []).filter(person => {
    person.role is :carpenter | :lead and not person.is_disabled and person.id != holder
  })

  <menus.Menu disabled={@takers.is_empty()}>
    view label() { "Hand it to…" }
    for person in @takers {
      <menus.MenuItem on.click={await on.pick(person.id)}>{person.name}</menus.MenuItem>
    }
  </menus.Menu>
}
