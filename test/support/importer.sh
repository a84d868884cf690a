# Sourced from the package's folder by each script that tries the package from another program.

package=$PWD
scratch=$(mktemp -d)
trap 'rm -rf "$scratch"' EXIT

# Makes an empty program with the given name, goes to its folder, and adds the package as README.md
# says to.
new_importer() {
  stet new "$scratch/$1" tool empty >/dev/null </dev/null
  cd "$scratch/$1"
  stet add "$package" local/context_counts >added.txt 2>&1 </dev/null || { cat added.txt; exit 1; }
}
