// Scenes in which a lead chooses a timber list on the page, or downloads one.
import test_tabs { BrowserTab, css }
import server/scenarios { anonymous, wait }
import ./account { joined, signed_in }
import ./barns
import ./example_lists { changed, shed, shed_with_three_faults, untidy_shed }
import ./main { play }
import ./people { invited }
import ./shop { open_shop }

with scenarios, test_tabs

fn choose(tab: BrowserTab, name: Str, file: [u8]) {
  tab.add_file(name, "text/csv", file)
  tab.drop_files("Choose a file", [name])
  wait(1s)
}

fn confirm(tab: BrowserTab, name: Str) {
  tab.type("The new barn's name", name)
  tab.click("Put it on the board")
  wait(2s)
}

test "a lead sees the shed before it's saved, and then puts it on the board" {
  play(() => {
    shop = open_shop()
    shop.advance([0], 7)
    (earlier, tab) = (shop.board(), shop.lead.open_tab("/plan"))
    tab.click("Set out another")
    tab.click("Load a timber list")
    expect tab.is_disabled("Put it on the board")
    choose(tab, "shed.csv", each(shed, untidy_shed()))
    expect tab.is_visible("shed.csv has 4 lifts, 13 timbers and 18 joints")
    expect tab.texts(css(".preview :is(b, small)")) == [
      "1. Sills",
      "4 joints · hangs on nothing",
      "2. West bent",
      "6 joints · hangs on Sills",
      "3. East bent",
      "4 joints · hangs on Sills",
      "4. Plates",
      "4 joints · hangs on West bent and East bent",
    ]

    expect tab.count(css(".preview .drawing .timber:not(.borrowed)")) == 13
    expect shop.board() == earlier
    tab.type("Its crane day, if booked", "2027-03-13")
    confirm(tab, "Tool shed")
    expect tab.texts(css("h1, .figure")) == ["Tool shed", "0 of 4 lifts could go up"]
    expect tab.is_visible("Crane in 12 days")

    tab.visit("/timbers/4")
    expect tab.texts(css("h1")) == ["P1 Post, northwest"] and tab.is_visible("8 × 7")
    tab.visit("/plan")
    tab.click("Put Cider house on the board")
    expect shop.board() == earlier
  })
}

test "a new server offers to load a list wherever it offers to set out a barn" {
  play(() => {
    tab = signed_in("admin").open_tab(each("/", "/plan"))
    tab.click("Load a timber list")
    tab.add_file("shed.csv", "text/csv", shed)
    tab.type(css("input[type=file]"), "shed.csv")
    wait(1s)
    tab.set_network(:lost_reply(1))
    confirm(tab, "Tool shed")
    wait(10s)
    expect tab.is_visible("4 pieces holding up Sills")
    expect signed_in("admin").send(Server.barns.shelved()).is_empty()
  })
}

test "a list with faults takes the place of a good one, and can't be confirmed until it's mended" {
  play(() => {
    shop = open_shop()
    tab = shop.lead.open_tab("/plan/load")
    choose(tab, "shed.csv", shed)
    choose(tab, "worse.csv", shed_with_three_faults())
    expect tab.texts(css(".faults li")).map(it => Text(it.cut(':').0))
      == ["Row 7", "Row 8", "Row 16"]
    expect tab.is_disabled("Put it on the board") and tab.count(css(".preview")) == 0

    choose(tab, "large.csv", shed + " ".repeat(3_000_000))
    expect tab.texts(css(".faults li")) == ["The file has over 500,000 bytes."]

    choose(tab, "full.csv", changed(shed, [("B1", "lift", "Braces")]).pad_end(500_000))
    expect tab.count(css(".faults")) == 0
    confirm(tab, "Tool shed")
    expect shop.board().frame.lifts.size == 5
  })
}

test "Plan names every lift that one hangs on, and downloads the barn as a list" {
  play(() => {
    shop = open_shop()
    shop.load(changed(shed, [("P4", "lift", "Corner"), ("B1", "lift", "Plates")]))
    tab = shop.lead.open_tab("/plan")
    expect tab.texts(css(".about small"))[4]
      == "0 of 6 fitted · hangs on West bent, East bent and Corner"
    tab.click("Download its timber list")
    wait(1s)
    [file] = tab.downloads() else never
    expect file.name == "Shed.csv"
    expect file.body == shop.lead.send(Server.barns.download_list()).list.into_bytes()
  })
}

test "nobody but a lead is offered a way to load or download a list" {
  set_time_limit(3m)
  play(() => {
    lead = signed_in("admin")
    people = [copy lead, invited("ann").0, invited("wall", :viewer).0, joined("mal"), anonymous()]
    for has_barn in [false, true] {
      if has_barn { lead.send(Server.barns.load_list("Shed", none, shed.bytes)) }
      for position, who in people {
        tab = who.open_tab("/")
        offers = ["/", "/plan", "/plan/load"].count(address => {
          tab.visit(address)
          ["Load a timber list", "Choose a file", "Download its timber list"].any(
            it => tab.is_visible(it)
          )
        })

        expect offers == if position > 0 { 0 } else if has_barn { 2 } else { 3 }
        tab.close()
      }
    }
  })
}
