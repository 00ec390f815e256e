# Checks tables against their ratings: awk -f check_rules.awk RATINGS TABLES
# The ratings' columns have to be in the usual order, with no quoted cells. With -v three=1,
# no entry may have more than three significant figures.
function mm(metres) { return metres < 0 ? int(metres * 1000 - 0.5) : int(metres * 1000 + 0.5) }
function refuse(why) { print "line " FNR ": " why ": " $0; failed = 1; exit 1 }

BEGIN { FS = "," }
FNR == 1 { next }

NR == FNR {
  n = ++count[$1]
  from[$1, n] = mm($2); top[$1] = mm($3)
  coefficient[$1, n] = $4; offset[$1, n] = $5; exponent[$1, n] = $6
  next
}

{
  if ($1 != station) {
    if ($1 in reached) refuse("a second table")
    station = $1; segment = 0; stage = from[station, 1]; previous = 0
  }

  if ($2 != stage || stage > top[station]) refuse("not the next millimetre")
  mark = ""
  if (segment < count[station] && from[station, segment + 1] == stage) {
    mark = ++segment
    c = coefficient[station, segment]; a = offset[station, segment]; b = exponent[station, segment]
  }

  if ($4 != mark) refuse("the wrong mark")
  if ($3 < previous) refuse("a decrease")
  if (three && $3 !~ /^[0-9][0-9]?[0-9]?0*$/) refuse("more than three figures")
  depth = stage / 1000 - a
  flow = depth > 0 ? 1000 * c * depth ^ b : 0
  error = $3 > flow ? $3 - flow : flow - $3
  if (error > 1 && error > flow / 200) refuse("too far from " flow)
  previous = $3; reached[station] = stage++
}

END {
  if (failed) exit 1
  for (name in count) if (!(name in reached) || reached[name] != top[name]) refuse(name " is cut short")
}
