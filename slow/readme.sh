#!/bin/sh
# Follows README.md's first host from an empty folder, and checks that it prints what the page shows.
# Run it from the package's folder.
set -eu
. slow/steps.sh

# block LANGUAGE N: prints README.md's Nth block in that language.
block() {
  awk -v fence="\`\`\`$1" -v wanted="$2" '
    /^```/ { is_inside = $0 == fence && ++count == wanted; next }
    is_inside' "$package/README.md"
}

cd "$hosts"
sh -ec "$(block sh 1 | sed 's|path/to/syscall_proxy|"$0"|')" "$package"
block stet 1 >src/main.stet
printed=$(sh -ec "$(block sh 2)")
if [ "$printed" != "$(block text 1)" ]; then
  echo "The first host printed \"$printed\", and not what README.md shows" >&2
  exit 1
fi
echo "The first host printed $printed"
