import ../rules/carpet { Design, Pattern }

fn woven(design: Design, seed: Int, serial: Int = 0) -> Chart {
  chart_of(Carpet { serial, name: "", design, tag: 1, seed })
}

const red_rug = Design {
  field: :madder,
  border: :indigo,
  pattern: :tree,
  size: :rug,
  weave: :rustic,
}

test "every kind of carpet can be woven, with both dyes, and mirrors from side to side" {
  for pattern in Pattern.all {
    for size in CarpetSize.all {
      for weave in Weave.all {
        for seed in [0, 12_345, 777_778, 999_999] {
          chart = woven(Design { ..red_rug, pattern, size, weave }, seed)
          expect chart.knots.size == chart.width * chart.length
          expect chart.knots.has(:field) and chart.knots.has(:border)
          expect chart.knots.chunks(chart.width).all(row => row == row.reversed())
        }
      }
    }
  }
}

test "a finer weave has more knots" {
  expect Weave.all.map(weave => woven(Design { ..red_rug, weave }, 0).width) == [49, 61, 75, 91]
}

test "carpets that are otherwise twins have different charts" {
  smallest = Design { ..red_rug, size: :mat }
  expect Set.of(List.filled_by(400, serial => woven(smallest, 0, serial).knots)).size == 400
}

test "a serial is knotted into a top edge that's otherwise all ink" {
  chart = woven(Design { ..red_rug, size: :runner }, 0, serial: 5)
  edge = chart.knots[..chart.width]
  expect edge[3] == :accent and edge[7] == :accent
  expect edge.count(yarn => yarn == :ink) == edge.size - 2
}

test "a path has a stroke for each run of its yarn" {
  chart = Chart { width: 3, length: 2, knots: [:ink, :ink, :cream, :ink, :cream, :ink] }
  expect chart.path(:ink) == "M0 0h2M0 1h1M2 1h1"
  expect chart.path(:field) == ""
}

test "any carpet that a save could hold can be charted" (carpet: Carpet) {
  chart = chart_of(carpet)
  expect chart.knots.size == chart.width * chart.length
}

// Whether a pattern can be recognized is for the eye, but one that had vanished would fail this.
test "in every weave and size, a pattern fills its field and is unlike the other five" {
  (size, weave, seed) = (each(CarpetSize.all), each(Weave.all), each(0, 12_345, 777_778))
  middles =
    Pattern.all.map(pattern => middle_of(woven(Design { ..red_rug, pattern, size, weave }, seed)))
  for place, ours in middles {
    expect ours.count(yarn => yarn != :field) > ours.size / 10
    for theirs in middles[..place] {
      expect List.filled_by(ours.size, at => ours[at] != theirs[at]).count(differs => differs)
        > ours.size / 3
    }
  }
}

// The middle half of the chart each way, which is clear of the border.
fn middle_of(chart: Chart) -> List<Yarn> {
  var middle = List<Yarn>()
  for y in chart.length / 4..chart.length * 3 / 4 {
    middle.extend(chart.knots[y * chart.width..][chart.width / 4..chart.width * 3 / 4])
  }

  middle
}
