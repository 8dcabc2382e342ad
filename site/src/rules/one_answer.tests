import ./helpers { ata, described }

test "each kind of merge adds its own share of the other answer's uses, and takes its own date" {
  (hers, other) = (ata("ᎠᏓ for wood, girl on 7"), ata("ᎠᏓ for Wood, girl., log on 5"))
  expect described(hers.merged_with(other, :joining)) == "ᎠᏓ for wood, girl, log on 7"
  expect described(hers.merged_with(other, :approving)) == "ᎠᏓ for wood, girl, girl., log on 5"
  expect described(hers.merged_with(other, :refiling)) == "ᎠᏓ for wood, girl, Wood, girl., log on 7"
}
