# Steps for the scripts that release hosts. They run in the package's folder.
#
# A host's release proves the package's claims again, as far as its calls reach them, and without
# the proofs in proofs/found/. So only a project outside this one shows whether a user can ship.

package=$PWD
hosts=$(mktemp -d)
trap 'rm -rf "$hosts"' EXIT

# new_host NAME: creates a project that adds the package, and reads its main file from the input.
new_host() {
  stet new "$hosts/$1" tool empty </dev/null >/dev/null
  (cd "$hosts/$1" && stet add "$package" vendor/syscall_proxy </dev/null >/dev/null)
  cat >"$hosts/$1/src/main.stet"
}

# release NAME: tests and releases a host.
release() {
  echo "Releasing $1"
  (cd "$hosts/$1" && stet release </dev/null)
}

# expect_release NAME OUTPUT: releases a host, and checks what the release prints when it's run.
expect_release() {
  release "$1"
  printed=$("$hosts/$1/out/main")
  if [ "$printed" != "$2" ]; then
    echo "$1 printed \"$printed\", and not \"$2\"" >&2
    exit 1
  fi
}

# Lists the operations in README.md's table.
readme_operations() {
  grep '^| `' README.md | cut -d '|' -f 2 | grep -o '`[a-z_]*(' | tr -d '`('
}
