#!/bin/sh
# The tables must never be written over the ratings that they're compiled from, however either file
# is reached. A simulated machine can't redirect a stream, so this needs the built program.
set -eu
example=$(dirname "$0")/../examples/ratings.csv
"$PROGRAM" compile "$example" > tables

reset() {
  rm -f in soft hard
  cat "$example" > in
  ln -s in soft
  ln in hard
  : > other
}

failed=0
for input in "in" "soft" "hard" "- < in" "- < soft" "- <> in" "/dev/stdin < in"; do
  for output in "-o in" "-o ./soft" "-o hard" ">> in" "1<> in" "-o /dev/stdout >> in"; do
    reset
    code=0
    eval "\"\$PROGRAM\" compile $input $output" 2> err || code=$?
    if [ $code -ne 2 ] || ! cmp -s "$example" in || ! grep -q "would overwrite" err; then
      echo "compile $input $output wasn't refused"
      failed=1
    fi
  done

  for output in "-o other" "> other" "-o /dev/stdout > other" "| cat > other"; do
    reset
    eval "\"\$PROGRAM\" compile $input $output"
    cmp tables other
  done
done

# Nor may export save a station's file over them, or print onto them. It has to save nothing.
last=$(tail -n 1 "$example" | cut -d , -f 1).dtb
for input in "in" "soft" "hard" "- < in"; do
  for trap in "ln in dir/$last" "ln -s ../in dir/$last" "mv in dir/$last; ln -s dir/$last in" \
      "ln other dir/$last; exec >> in"; do
    reset
    rm -rf dir
    mkdir dir

    # A link out of the folder is only followed to the file that's named. Any other can't be saved.
    case "$input: $trap" in "hard: ln -s "* | "- < in: ln -s "*) wanted=3 ;; *) wanted=2 ;; esac
    code=0
    (eval "$trap; \"\$PROGRAM\" export -o dir $input") 2> err || code=$?
    if [ $code -ne $wanted ] || ! cmp -s "$example" in || [ "$(ls -A dir)" != "$last" ]; then
      echo "export $input wasn't refused after $trap: $(cat err)"
      failed=1
    fi
  done
done

# Only a regular file holds ratings. A device, such as a terminal, can be both input and output.
code=0
"$PROGRAM" compile - < /dev/null > /dev/null 2> err || code=$?
[ $code -eq 1 ]

exit $failed
