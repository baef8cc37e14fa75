// These scenes read back the screens from which a carpenter finds a timber.
import test_tabs { BrowserTab, css }
import server/scenarios { wait }
import ../share/changes { brace_foot, brace_head, north_brace, north_post, plate_west }
import ../share/joints { all_steps }
import ../share/taps { TapKind }
import ./example_lists { b1, b1_into_p1, b1_into_t1, p1, t1 }
import ./main { play }
import ./shop { open_shed, open_shop }
import ./work

with scenarios, test_tabs

test "a lift's screen parts the holdups from what's cut, and a mark leads to its timber" {
  play(() => {
    shop = open_shop()
    shop.advance([0, 1, 2, 5, 6, 7, 8, 9, 10, 11, 12, 13, 14, brace_head], 7)
    shop.advance([brace_foot], 5)
    shop.advance([30, 32, 36, 38, 40, 44, 46, 48], 5)  // That cuts its mortises for Bay A.
    tab = shop.ann.open_tab("/lifts/0")
    expect tab.texts(css("hgroup p")) == ["Lift 1 of 3 · 14 of 15 joints fitted"]
    expect tab.texts(css("#holdups b")) == ["North brace"] and tab.count(css("#cut li")) == 9
    expect tab.count(css(".drawing .done")) == 9
    tab.click(css(".drawing a", text: "1-05"))
    expect tab.address() == "/timbers/{north_brace}?barn={shop.version().barn_id}"
    tab.visit("/lifts/3")
    expect tab.is_visible("This barn has no such lift.")
  })
}

test "the cut list says what each timber needs, and finds one by its mark" {
  play(() => {
    shop = open_shop()
    shop.advance([brace_head], 7)
    shop.advance([brace_foot], 2)
    tab = shop.bo.open_tab("/timbers")
    tab.type(css("input[type=search]"), "1-05")
    wait(1s)
    expect tab.texts(css("tbody tr > *"))
      == ["1-05 North brace", "Bent 1", "A check", "ann", "1 of 2"]
  })
}

test "the cut list tells a finished timber from one that waits for its neighbor" {
  play(() => {
    shop = open_shop()
    shop.advance([brace_foot, brace_head], 7)
    tab = shop.bo.open_tab("/timbers")
    tab.type(css("input[type=search]"), "1-05")
    wait(1s)
    expect tab.texts(css("tbody tr > *"))[2] == "Nothing"
    shop.lead.send(Server.work.condemn(shop.version(), north_post, "Rot"))
    wait(1s)
    expect tab.texts(css("tbody tr > *"))[2] == "A neighbor's cut"
  })
}

// What the cut list's one row says that its timber needs.
fn needs(tab: BrowserTab) -> Text {
  wait(2s)
  [_, _, need, _, _] = tab.texts(css("tbody tr > *")) else never
  need
}

test "the cut list names each thing that a brace needs, from its layout to its test fits" {
  play(() => {
    shop = open_shed()
    tab = shop.bo.open_tab("/timbers")
    tab.type(css("input[type=search]"), "B1")
    expect needs(tab) == "Layout"
    for i, kind in TapKind.all {
      _ = shop.record_all(if kind is :checked { shop.bo } else { shop.ann }, b1, kind)
      expect needs(tab) == ["A check", "Cutting", "A neighbor's cut"][i]
    }

    for neighbor in [p1, t1] {
      for kind in TapKind.all {
        _ = shop.record_all(if kind is :checked { shop.bo } else { shop.ann }, neighbor, kind)
      }
    }

    for joint in [b1_into_p1, b1_into_t1] {
      expect needs(tab) == "A test fit"
      shop.record(shop.ann, joint, :fitted)
    }

    expect needs(tab) == "Nothing"
  })
}

test "each carpenter is offered other people's layouts to check, and never their own" {
  play(() => {
    shop = open_shop()
    shop.record(shop.ann, brace_foot, :laid_out(:tenon))
    shop.record(shop.bo, brace_foot, :laid_out(:mortise))
    shop.advance([17], 6)  // Bent 2's king post and tie beam are cut for each other.
    (ann, bo) = (shop.ann.open_tab("/my-work"), shop.bo.open_tab("/my-work"))
    expect ann.texts(css("#mine .mark")) == ["1-05", "2-03", "2-04"]
    expect bo.texts(css("#mine small")) == ["5 to lay out, 1 to check"]
    expect ann.texts(css("#to-check .mark")) == ["1-01"]
    expect bo.texts(css("#to-check .mark")) == ["1-05"]
    expect bo.texts(css("#to-fit .mark")) == ["2-04"]
    bo.click("Show all 27")
    expect bo.count(css("#unclaimed li")) == 27
  })
}

test "the stack follows the raising order" {
  play(() => {
    shop = open_shop()
    shop.lead.send(Server.work.move_lift(shop.version(), 1, 0))
    tab = shop.ann.open_tab("/my-work")
    expect tab.texts(css("#unclaimed .mark")) == ["2-01", "2-03", "2-02", "2-04", "2-05", "2-06"]
  })
}

test "a post's bay mortise is wanted with its bent, but its test fit only with the bay" {
  play(() => {
    (shop, in_bent_2) = (open_shop(), 17)
    shop.advance([in_bent_2, plate_west], 2)
    tab = shop.bo.open_tab("/my-work")
    expect tab.texts(css("#to-check .mark")) == ["1-01", "2-03", "2-04", "A-01"]
    expect tab.texts(css("#to-check small")) == List.filled(4, Text("1 to check"))
    for step in all_steps[2..6] { shop.do_steps([(in_bent_2, step), (plate_west, step)]) }
    wait(2s)
    expect tab.texts(css("#to-fit .mark")) == ["2-04", "A-01"]
  })
}
