# The other scripts here source this, from the package's folder. It leaves them in a new tool that
# has added the package, and is removed when they end.
set -eu

package=$PWD
word=${1:-}
failures=0
work=$(mktemp -d)
trap 'rm -rf "$work"' EXIT
cd "$work"
stet new user tool empty > /dev/null 2>&1
cd user
stet add "$package" local/arrangement > /dev/null 2>&1

# Takes a label and a command, and reads a program from standard input. Runs the command on that
# program, with nothing left of the one before, and prints a line that says how it went. If the
# script was given a word, a label that doesn't have it is skipped.
check() {
  label=$1
  shift
  case $label in *"$word"*) ;; *) return ;; esac
  cat > src/main.stet
  rm -rf saved out proofs
  if "$@" > log.txt 2>&1; then
    echo "ok: $label"
  else
    echo "FAILED: $label: $(tail -n 1 log.txt)"
    failures=$((failures + 1))
  fi
}
