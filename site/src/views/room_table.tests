import test_tabs { css, open_tab }
import ./steps { enter, route_labels, rows, select }

test "the table counts every route for every size" with test_tabs {
  tab = open_tab("/")
  tab.click("Spare room")
  expect rows(tab) == [
    "Unscrambler → Filler 200 ml 4.5 m 377 39 150 188 94 s 94 s 75 s",
    "Filler → Labeler 200 ml 11.212 m 193 97 0 96 48 s 48 s 0 s",
    "Labeler → Case packer 200 ml 14.212 m 245 122 0 123 61 s 60 s 0 s",
    "Unscrambler → Filler 400 ml 4.5 m 260 29 100 131 78 s 76 s 60 s",
    "Filler → Labeler 400 ml 11.212 m 151 71 0 80 48 s 42 s 0 s",
    "Labeler → Case packer 400 ml 14.212 m 192 89 0 103 61 s 52 s 0 s",
    "Unscrambler → Filler 1 L salon 4.5 m 119 19 34 66 79 s 62 s 40 s",
    "Filler → Labeler 1 L salon 11.212 m 127 47 0 80 96 s 55 s 0 s",
    "Labeler → Case packer 1 L salon Too wide for Bend 16 14.212 m",
  ]
}

test "a machine that's a millimeter too narrow flags the routes on both its sides, and is named"
    with test_tabs {
  tab = open_tab("/")
  tab.click("Spare room")
  select(tab, "Filler")
  enter(tab, "Lane (mm)", "38")
  expect rows(tab)[1].starts_with("Filler → Labeler 200 ml 11.212 m 193")
  expect tab.count(css(".too-narrow")) == 0 and tab.count(css(".notices p")) == 0

  enter(tab, "Lane (mm)", "37")
  expect route_labels(tab) == ["Bottle too wide", "Bottle too wide", "123 spare · 61 s"]
  expect rows(tab)[0] == "Unscrambler → Filler 200 ml Too wide for Filler 4.5 m"
  expect rows(tab)[1] == "Filler → Labeler 200 ml Too wide for Filler 11.212 m"
  expect rows(tab)[8] == "Labeler → Case packer 1 L salon Too wide for Bend 16 14.212 m"
  expect rows(tab)[7] == "Filler → Labeler 1 L salon Too wide for Filler 11.212 m"
  expect tab.attribute(css(".too-narrow"), "aria-label") == "Filler"
  expect tab.texts(css(".notices p")) == ["Too narrow for this 38 mm bottle: Filler"]
}
