# The setup that the shell scripts in test/ and slow/ share. They read it in from the package's top.
# It has no #! line, so that `stet test --scripts` doesn't run it as a test.
set -e
package=$PWD
projects=$(mktemp -d)
trap 'rm -rf "$projects"' EXIT

# Moves into a new project that has added the package. Its src/main.stet is the standard input.
enter_project() {
  cd "$(mktemp -d "$projects/XXXXXX")"
  mkdir src
  cp "$package/package.stet" .
  cat > src/main.stet
  stet add "$package" local/similarity > log 2>&1 || { cat log; exit 1; }
}
