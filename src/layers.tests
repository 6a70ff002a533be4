import ./samples { block, drawn, places }
import ./solid { Solid }

fn drawing_of(solid: Solid, path: [Place]) -> Text {
  draw(Folding.along(solid, path) else panic("the path doesn't fill the solid"))
}

test "the cord is drawn within layers and between them" {
  path = places("000 001 002 102 101 100 110 010 011 012 112 111")
  expect drawing_of(block(2, 2, 3), path) == """
    Layer 1          Layer 2
     1--- 2--- 3^     6--- 5--- 4
                      |
     8--- 9---10^     7v  12---11

    """
}

test "gaps inside the solid's box are dots, and those outside it are dropped" {
  expect drawing_of(drawn("... ...\n... .#.\n... .##"), places("111 121 122")) == """
    Layer 1
     1    .
     |
     2--- 3

    """
}

test "a tall solid's layers wrap at the edge of the page" {
  tower = block(64, 1, 1)
  lines = drawing_of(tower, tower.places).lines().map(line => Text(line))
  expect lines.all(line => line.size <= page_width)
  expect lines[3].starts_with("Layer 8 ") and lines.last_items(2) == ["Layer 64", "64"]
}

test "a layer that's wider than the page is drawn whole" {
  rod = block(1, 1, 64)
  expect drawing_of(rod, rod.places).ends_with("62---63---64\n")
}

test "four layers that don't fit across the page go two and two" {
  solid = drawn("#### ...# #### #...")
  lines = drawing_of(solid, places("000 001 002 003 103 203 202 201 200 300"))
    .lines()
    .map(line => Text(line))
  expect lines[0] == "Layer 1               Layer 2" and lines[3] == "Layer 3               Layer 4"
}
