# What the firmware_*.sh scripts share. Each has a folder of its own, with one history, a firmware for
# each of its releases, and one controller, whose memory is the file `before`.
set -eu

if ! command -v cc > /dev/null; then
  echo "there's no C compiler" > "$SKIP_FILE"
  exit 0
fi

# write_list RELEASE LINE...
write_list() {
  printf 'memory 26\nu8 last_release = 0\nrelease %s\n' "$1" > list
  shift
  printf '%s\n' "$@" >> list
}

# record RELEASE LINE... adds a release, and leaves its header in setmap.h.
record() {
  write_list "$@"
  "$PROGRAM" add history list $(test -e history || echo --first) --format c > setmap.h
}

# build NAME [OPTIONS FOR CC] compiles setmap.h into a firmware.
build() { sh "$(dirname "$0")/firmware/build.sh" "$@"; }

# release RELEASE LINE... records a release and builds its firmware.
release() {
  record "$@"
  build "$1"
}

erase() { head -c 1024 /dev/zero | tr '\0' '\377' > before; }

# start RELEASE [SETTING VALUE] runs a firmware on the controller, which prints its settings.
start() {
  "./$@"
  mv after before
}

# lose_power BYTES RELEASE starts a firmware, and cuts the power once it has written that many bytes.
# It's a failure if the firmware has no more to write.
lose_power() {
  CUTS=cuts "./$2" > /dev/null
  dd if=cuts of=before bs=1024 skip="$1" count=1 2> /dev/null
  test -s before
}

# expect LINE... checks what the firmwares printed to the file `seen`.
expect() { printf '%s\n' "$@" | diff - seen; }
