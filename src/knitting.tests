import ./helpers/swatches { yarn }

const cuff = Shape { width: 4, ribbing: 1, taper: 1 }

fn cuff_picture() -> Picture { [yarn("abcd"), yarn("efgh"), yarn("ijklma")] }

test "a picture unravels back and forth, with twice the yarn for ribbing" {
  var strand = yarn("mm")
  unravel(edit strand, cuff, cuff_picture())
  expect strand == yarn("mm" + "aabbccdd" + "hgfe" + "ijklma")
  expect restores(strand, Setting { start: 2, shape: cuff }, cuff_picture())
}

test "a folding that's one step off on any dial doesn't restore the picture" {
  setting = each(
    Setting { start: 1, shape: cuff },
    Setting { start: 3, shape: cuff },
    Setting { start: 2, shape: Shape { ..cuff, width: 5 } },
    Setting { start: 2, shape: Shape { ..cuff, ribbing: 0 } },
    Setting { start: 2, shape: Shape { ..cuff, taper: 2 } },
  )
  expect not restores(yarn("mmaabbccddhgfeijklmammmm"), setting, cuff_picture())
}

test "nor does one whose last stitch is wrong or missing" {
  strand = yarn("aabbccddhgfeijklm" + each("b", ""))
  expect not restores(strand, Setting { start: 0, shape: cuff }, cuff_picture())
}
