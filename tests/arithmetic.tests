import bookahead { Arithmetic }

const most = Int.max_value()
const least = Int.min_value()

fn applied(value: Int, adjustment: Arithmetic) -> Int { adjustment.apply(value) }

test applied {
  10, :add(-4)         => 6
  most, :add(1)        => most
  least, :add(-1)      => least
  most, :add(least)    => -1
  100, :scale(80)      => 80
  110, :scale(85)      => 94
  5, :scale(50)        => 3
  -5, :scale(50)       => -3
  5, :scale(-50)       => -3
  1, :scale(49)        => 0
  -1, :scale(49)       => 0
  7, :scale(0)         => 0
  most, :scale(100)    => most
  least, :scale(100)   => least
  most, :scale(50)     => 4_611_686_018_427_387_904
  most, :scale(101)    => most
  least, :scale(101)   => least
  most, :scale(-101)   => least
  least, :scale(-100)  => most
  least, :scale(least) => most
}
