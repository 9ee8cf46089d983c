#!/bin/sh
# Runs the commands that pages print in a real sh, for folders with awkward names.
set -eu

examples=$(dirname "$0")/../examples
mkdir bin folders
ln -s "$PROGRAM" bin/navwarn
PATH=$PWD/bin:$PATH

# Runs the command that ends this page, without NAVWARN_DATA.
follow() {
  sh -c "$(printf '%s\n' "$1" | sed -n '$s/^[^:]*: \(.*\. Run: \)\{0,1\}navwarn /navwarn /p')"
}

# Follows a sheet and then its confirmation, in the folder whose name is $1, as printf reads it.
follow_pages() {
  folder=$(printf "%s$1." '')
  folder=${folder%.}
  NAVWARN_DATA=$folder navwarn setup "$examples/roster.json" > /dev/null
  NAVWARN_DATA=$folder navwarn ingest "$examples/morning.jsonl" > /dev/null
  sheet=$(NAVWARN_DATA=$folder navwarn brief tan)
  NAVWARN_DATA=$folder navwarn ingest "$examples/afternoon.jsonl" > /dev/null

  confirmation=$(follow "$sheet") && next_sheet=$(follow "$confirmation") || next_sheet=
  case $next_sheet in
    *'== AMENDED (1) =='*' ack tan 2') ;;
    *) printf 'the commands printed for the folder %s missed it\n' "$1"; failed=1 ;;
  esac
}

failed=0
cd folders
follow_pages '-'
follow_pages 'caf\351'

# Each byte that a name can have, alone and then all together.
all=
for code in $(seq 1 46) $(seq 48 255); do
  byte=$(printf '\\%03o' "$code")
  [ "$byte" = '\055' ] || follow_pages "$byte"
  all=$all$byte
done
follow_pages "$all"

# Names that look like options, escapes or expansions, or that a shell would trim. The last is the
# character that stands for the byte \351 inside the program.
for name in '--' '--help' '-\351' '\3511' 'a\\351\351' '%%s\351' '$(x)\351' 'a\nb' 'a\n\n' \
  '\351\n' ' a ' 'a/./b' '\351/b/' 'caf\303\251' '\342\200\256a' '\364\217\273\251'; do
  follow_pages "$name"
done

exit $failed
