// Scenes in which a timber list is loaded or downloaded, with no page.
import calls
import tasks
import server/members
import server/saved_state
import server/scenarios { anonymous, kill, start }
import ../share/barn { Barn }
import ../share/changes
import ../share/score
import ./account { joined, signed_in }
import ./barns
import ./example_lists { cells_in, changed, shed, shed_with_three_faults }
import ./list_check { checked_rows }
import ./main { play, play_after }
import ./people { invited }
import ./roles { Role }
import ./shop { Shop, open_shop }
import ./state { database }
import ./timber_rows { described, frame_of }
import ./work

with scenarios

fn Shop.download(self) -> Text { @lead.send(Server.barns.download_list()).list }

test "a preview saves nothing, and loading puts just that frame on the board" {
  play(() => {
    shop = open_shop()
    shop.advance([0], 7)
    earlier = shop.board()
    :frame(previewed) = shop.lead.send(Server.barns.preview_list(shed.bytes)) else never
    expect shop.board() == earlier and shop.lead.send(Server.barns.shelved()).is_empty()

    shop.load(shed)
    kill()
    start([])
    expect shop.board().frame == previewed and shop.board().barn.name == "Shed"
    shop.lead.send(Server.barns.put_on_board(earlier.barn_id))
    expect shop.board() == earlier
  })
}

test "a list with faults is refused with all of them, and nothing is saved" {
  play(() => {
    (shop, list) = (open_shop(), shed_with_three_faults())
    earlier = shop.board()
    :faults(faults) = shop.lead.send(Server.barns.preview_list(list.bytes)) else never
    expect faults.size == 3
    expect shop.load(list) fails e and e.message == faults.join(" ")
    expect shop.board() == earlier and shop.lead.send(Server.barns.shelved()).is_empty()
  })
}

test "a list whose tie beam is tenoned into the wrong post isn't saved" {
  play(() => {
    shop = open_shop()
    earlier = shop.board()
    expect shop.load(changed(shed, [("T1", "into2", "P4")])) fails e
      and e.message == "Row 8: The into2 is “P4”, which is over 24 inches from that end of “T1”."
    expect shop.board() == earlier and shop.lead.send(Server.barns.shelved()).is_empty()
  })
}

// The shed with T1 tenoned into P4, as a release that didn't measure would have saved it.
fn save_stray_shed() {
  var rows = checked_rows(shed)
  rows[6].end.into = "P4"
  with saved_state.Store = database.open(state.store_options) {
    members.add_admin_from_env_with(
      "ADMIN_EMAIL",
      "ADMIN_PASSWORD",
      database,
      Role.lead.rank(),
      (draft, lead) => {
        draft.state.names.insert(lead.id, "Lead framer")
        barn = Barn { name: "Shed", crane_day: none }
        draft.state.add_barn(edit draft.tx, barn, frame_of(rows)) catch e { panic("{e.message}") }
      },
    )
  }
}

test "a barn that was loaded with a stray tenon still takes work, but its download needs mending" {
  play_after(
    () => save_stray_shed() catch _ { panic("the old data wasn't saved") },
    () => {
      shop = Shop { lead: signed_in("admin"), ann: invited("ann").0, bo: invited("bo").0 }
      expect shop.record_all(shop.ann, 6, :laid_out) == 3
      expect shop.load(shop.download()) fails e and e.message.contains("“P4”, which is over 24")
      shop.load(changed(shop.download(), [("T1", "into2", "P2")]))
    },
  )
}

test "only a lead may preview, load or download a list" {
  play(() => {
    shop = open_shop()
    earlier = shop.board()
    for (who, kind) in [
      (shop.ann, calls.CallErrorKind.forbidden),
      (invited("wall", :viewer).0, calls.CallErrorKind.forbidden),
      (joined("mal"), calls.CallErrorKind.forbidden),
      (anonymous(), calls.CallErrorKind.signed_out),
    ] {
      for list in [shed, "nonsense"] {
        expect who.send(Server.barns.preview_list(list.bytes)) fails e and e.kind == kind
        expect who.send(Server.barns.load_list("Shed", none, list.bytes)) fails e and e.kind == kind
      }

      expect who.send(Server.barns.download_list()) fails e and e.kind == kind
    }

    expect shop.board() == earlier
  })
}

test "the shed's lifts move only where they can stand, and its download has their order" {
  play(() => {
    shop = open_shop()
    shop.load(shed)
    (sills, east_bent, plates) = (0, 2, 3)
    for (lift, place) in [(east_bent, 0), (plates, 2), (sills, 1)] {
      expect shop.lead.send(Server.work.move_lift(shop.version(), lift, place)) fails e
        and e.message == "A lift can't go up before any lift that it hangs on."
    }

    shop.lead.send(Server.work.move_lift(shop.version(), east_bent, 1))
    (moved, rows) = (shop.board().frame, cells_in(shop.download())[1..])
    expect rows.map(row => row[1]).join(" ") == "S1 S2 S3 S4 P3 P4 T2 P1 P2 T1 B1 L1 L2"
    expect rows[10].join(",") == "West bent,B1,Brace,3,5,0,0,66,P1,30,0,96,T1"
    expect rows[11].join(",") == "Plates,L1,North plate,6,8,0,-13,108,,0,132,108,"

    shop.load(shop.download())
    frame = shop.board().frame
    expect frame.order.map(id => frame.lifts[id].name)
      == ["Sills", "East bent", "West bent", "Plates"]
    expect frame.joints.size == 18 and described(frame) == described(moved)
  })
}

test "the sample's download loads as the same frame, without its work" {
  play(() => {
    shop = open_shop()
    shop.lead.send(Server.barns.load_sample(0))
    sample = shop.board().frame
    shop.load(shop.download())
    frame = shop.board().frame
    expect (frame.lifts.size, frame.timbers.size, frame.joints.size) == (7, 81, 138)
    expect described(frame) == described(sample) and frame == changes.as_set_out(frame)
    expect frame.lifts.map(lift => lift.hangs_on) == [[], [], [0, 1], [], [1, 3], [], [3, 5]]
    expect score.holdups(frame, 0).size == 14 and shop.board().latest.is_empty()
  })
}

test "two lists that are loaded as someone works make two whole barns, which have none of it" {
  simulate(only: [], () => play(() => {
    shop = open_shop()
    seen = shop.version()
    were_saved = tasks.map([0, 1, 2], turn => {
      if turn < 2 {
        shop.load(shed)
      } else {
        shop.ann.send(Server.work.record(seen, 0, :laid_out(:tenon))) catch _ { return false }
      }

      true
    })

    expect shop.version().revision == 0 and shop.board().frame.joints.size == 18
    shelved = shop.lead.send(Server.barns.shelved())
    expect shelved.map(barn => barn.name) == ["Shed", "Cider house"]
    for (barn, revision) in [(shelved[0], 0), (shelved[1], if were_saved[2] { 1 } else { 0 })] {
      shop.lead.send(Server.barns.put_on_board(barn.id))
      expect shop.version().revision == revision
    }
  }))
}
