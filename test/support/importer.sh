# Sourced from the package's folder by each script that tries the package from another program.

package=$PWD
scratch=$(mktemp -d)
trap 'rm -rf "$scratch"' EXIT

# Makes an empty program with the given name, goes to its folder, and adds the package as README.md
# says to.
new_importer() {
  stet new "$scratch/$1" tool empty >/dev/null </dev/null
  cd "$scratch/$1"
  stet add "$package" local/context_counts >added.txt 2>&1 </dev/null || { cat added.txt; exit 1; }
}

# Releases a program that has no claims, and fails if that proves any.
release_without_proofs() {
  stet check --fix >/dev/null
  stet release >release.txt 2>&1 || { cat release.txt; exit 1; }

  # The program has no claims, so any that were proved are the package's. A search that happens to
  # succeed for these types may not for the next one, so a release mustn't depend on any.
  if grep -E '^Proved +[0-9]+ claim' release.txt; then exit 1; fi
}
