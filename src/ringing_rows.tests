// Choosing swaps, and ringing a row with Enter.
import system { FakeDisk }
import ./driver { free_ringing }
import ./keyboard { left, right }

with Fs, Disk, FileInfo, FileControl = FakeDisk.new()

test "the arrows and Space choose the same swaps as the digits" {
  expect free_ringing(5, " {right}{right} \r{left}{left}{left} ").chart()
    == free_ringing(5, "13\r4").chart()
}

test "x swaps every pair, and then every pair after the first bell" {
  expect free_ringing(6, "x").shows("214365") and free_ringing(6, "xx").shows("132546")
}

test "a repeat is flagged before Enter, and refused at Enter" {
  expect free_ringing(4, "1\r3\r3").shows("✗ row 1")
  expect free_ringing(4, "1\r3\r3\r").shows("2134 has been rung already, at row 1.")
  expect free_ringing(4, "1\r3\r3\r").chart() == free_ringing(4, "1\r3\r3").chart()
  expect not free_ringing(4, "1\r3\r3\r2").shows("already")
}

test "keys that can't apply say why" {
  expect free_ringing(4, "\r").shows("Swap at least one pair")
  expect free_ringing(4, "4").shows("no pair of bells")
  expect free_ringing(4, "1\r1\r2").shows("The bells are home")
}
