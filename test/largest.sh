#!/bin/sh
# Runs the largest memory through each command, cut into as many settings and gaps as it can have.
set -eu

# Writes a list with a byte for each of PREFIX0 to PREFIX65535, counting by STEP.
bytes() { awk -v prefix="$1" -v step="$2" 'BEGIN { for (i = 0; i < 65536; i += step) print "u8 " prefix i " = 1" }'; }
heading() { printf 'release %s\nmemory 65536\n' "$1"; }

# The list has to be refused with a message that starts so.
refused() {
  status=0
  "$PROGRAM" add history list > out 2> errors || status=$?
  test "$status" = 1
  test ! -s out
  grep -q "^setmap: $1" errors
}

{ heading 1; bytes a 1; } > list
"$PROGRAM" add history list --first > out
grep -q '65536 used, 0 held for older releases, 0 free' out

# Dropping every other setting leaves 32,768 gaps, for as many new settings.
{ heading 2; bytes a 2; } > list
"$PROGRAM" add history list > out
grep -q '32768 used, 32768 held for older releases, 0 free' out

{ heading 3; echo 'retire 1'; bytes a 2; bytes b 2; } > list
"$PROGRAM" add history list --dry-run > out
grep -Eq '^  write 0xffff  01  b65534$' out

# Or for one array, in as many pieces.
{ heading 3; echo 'retire 1'; bytes a 2; echo 'u8 c[32768] = 2'; } > list
"$PROGRAM" add history list > out
grep -Eq '^  write 0xffff  02  c\[32767\]$' out
"$PROGRAM" show history | cmp - out
"$PROGRAM" show history --format c > out
grep -Fq 'store(0xffff, bytes, sizeof bytes);' out

# As many values of several bytes as there can be are dropped and come back, each with its warning.
words() { awk -v revision="$1" 'BEGIN { for (i = 0; i < 32768; i++) print "u16 w" i " " revision " = 1" }'; }
rm history
{ heading 1; words 'revision 2'; } > list
"$PROGRAM" add history list --first > out
heading 2 > list
"$PROGRAM" add history list > out
{ heading 3; words 'revision 2'; } > list
"$PROGRAM" add history list --dry-run --format c > out 2> errors
grep -q '^#error "release 3 is not recorded in the history"$' out
test "$(grep -c '^setmap: warning: upgrade from 2: ' errors)" = 32768

# Only the last line leaves its revision off.
{ heading 3; words 'revision 2' | sed '$s/revision 2//'; } > list
refused 'w32767 has revision 2 in release 1, '

# As many settings as there can be each come from another, which in turn came from a third.
carried() { awk -v to="$1" -v from="$2" -v step="$3" 'BEGIN { for (i = 0; i < 32768; i++) print "u8 " to i " = 1 from " from i * step }'; }
rm history
{ heading 1; bytes a 2; } > list
"$PROGRAM" add history list --first > out
{ heading 2; carried b a 2; } > list
"$PROGRAM" add history list > out
test "$(grep -c '^  carry ' out)" = 32768
grep -qx '  carry 0xffff from 0x7fff  b32767 = a65534' out
"$PROGRAM" add history list | cmp - out
{ heading 3; echo 'retire 2'; carried c b 1; } > list
"$PROGRAM" add history list --format c > out
test "$(grep -c '^    setmap_carry(' out)" = 32768
grep -qx '    // c32767 = a65534' out

# Only the last line is at fault: its clause can't carry anything, it needs one for its new type,
# or it's a late last_release.
{ heading 4; echo 'retire 1 3'; carried c b 1 | sed '$s/.*/u8 d = 1 from c0/'; } > list
refused "d can't come from c0, since no release"
{ heading 4; echo 'retire 3'; carried c b 1 | sed '$s/.*/i8 c32767 = 1/'; } > list
refused 'c32767 is recorded with a clause'
{ heading 4; carried c b 1; echo 'u8 last_release = 0'; } > list
refused 'last_release can only be introduced'

# Every byte is a range of its own, and they're given last to first.
ranges() { awk -v step="$1" 'BEGIN { for (i = 65535; i >= 0; i -= step) print "reserve " i " 1" }'; }
rm history
{ heading 1; ranges 1; } > list
"$PROGRAM" add history list --first > out
test "$(grep -c ' (reserved)$' out)" = 65536

# Half of them are left off, and are held until that release is retired. Then settings fill them.
{ heading 2; ranges 2; } > list
"$PROGRAM" add history list > out
grep -q '0 used, 32768 reserved, 32768 held for older releases, 0 free' out
{ heading 3; echo 'retire 1'; ranges 2; bytes a 2; } > list
"$PROGRAM" add history list > out
grep -q '32768 used, 32768 reserved, 0 held for older releases, 0 free' out
"$PROGRAM" show history | cmp - out
"$PROGRAM" show history --format c > out
grep -Fq 'store(0xfffe, bytes, sizeof bytes);' out

# Each of those settings is in the way of a range.
{ heading 4; ranges 1; } > list
refused "can't reserve byte 0x0000, where release 3 keeps a0\[0\]$"
