# Makes up a national network of 20,000 stations, the same on every run: awk -f national.awk
function random() { seed = seed * 16807 % 2147483647; return seed / 2147483647 }
function between(low, high) { return low + int(random() * (high - low + 1)) }
function power(stage) { return ((stage - offset) / 1000) ^ exponent }

BEGIN {
  seed = 1
  split("thames severn trent ouse wye clyde tweed mersey", rivers)
  print "station,from_m,to_m,coefficient,offset_m,exponent"
  for (station = 0; station < 20000; station++) {
    name = sprintf("%s-%06d", rivers[between(1, 8)], station)
    count = between(2, 5); range = between(2000, 12000)
    bed = between(-200, 800); bottom = from = bed + between(0, 50)
    for (n = 1; n <= count; n++) {
      to = bottom + int(range * (n == count ? n : n - random() / 2) / count)
      exponent = between(1400, 2700) / 1000
      offset = n == 1 ? bed : between(bed, (bed + from) / 2)

      # Rounding the coefficient leaves a small step up or down at the breakpoint.
      coefficient = sprintf("%.4g", n == 1 ? 2 + 58 * random() : flow / power(from))
      printf "%s,%.3f,%.3f,%s,%.3f,%s\n", name, from / 1000, to / 1000, coefficient, offset / 1000, exponent
      flow = coefficient * power(to); from = to
    }
  }
}
