test "a stitch isn't explained as its mirror image, or as its purl" {
  expect how_to(:cross_right).starts_with("Hold two behind")
  expect how_to(:cross_left).starts_with("Hold two in front")
  expect how_to(:k2tog) == "Knit two together." and how_to(:p2tog) == "Purl two together."
  expect how_to(:ssk).starts_with("Slip two knitwise, one at a time")
  expect how_to(:cdd).starts_with("Slip two together")
  expect how_to(:kfb).starts_with("Knit into") and how_to(:pfb).starts_with("Purl into")
}
