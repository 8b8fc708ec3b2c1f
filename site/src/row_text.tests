import ./notation { read_chart }
import ./terms { terms_in }

fn row(picture: Str) -> List<Stitch> { read_chart(picture).rows[0].stitches }

expect written(row("--RRRR./o..."), false) == "k3, yo, k2tog, k1, 2/2 RC, p2"
expect written(row("..##*"), true) == "k1 gold, k2 red, k2 cream"
expect written(row("t-t-t-t"), false) == "(k1 tbl, p1) × 3, k1 tbl"
expect written(row(".RRRRRRRRRRRR"), false) == "(2/2 RC) × 3, k1"

test "a wrong-side row goes the other way, with knits and purls swapped" {
  expect written(row("t...--"), false, is_wrong_side: true) == "p1 tbl, p3, k2"
}

test "from the wrong side, increases and decreases swap too, and are explained as she works them" {
  stitches = row("/o%kkpp")
  expect written(stitches, false, is_wrong_side: true) == "p2tog, yo, k2tog, pfb, kfb"
  expect terms_in(row("/o"), is_wrong_side: true).map(it => "{it.short}: {it.meaning}")
    == ["yo: Bring the yarn over the needle.", "p2tog: Purl two together."]
}

test "folding repeats loses and adds nothing" (letters: List<Bool>) {
  terms = letters.map(is_knit => if is_knit { Text("k1") } else { Text("yo") })
  unfolded = with_repeats(terms).flat_map(term => {
    (group, some(times)) = term.cut_text(") × ") else return [term]
    List.filled(times.to_int() else 0, group[1..])
  })

  expect unfolded.join(", ") == terms.join(", ")
}
