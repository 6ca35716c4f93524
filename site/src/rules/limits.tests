const hottest = 40

type Temperature = Int where -5 <= it <= hottest
type BelowBoiling = Int where 0 <= it < 100
type Age = Int where 0 <= it

expect limits_of<Temperature> == Limits { low: -5, high: 40 }
expect limits_of<BelowBoiling> == Limits { low: 0, high: 99 }
expect read_limits<Age>() is none

test "the limits allow just what the type does" {
  for number in -10..50 {
    expect limits_of<Temperature>.has(number) == (Temperature.of(number) is not none)
  }
}
