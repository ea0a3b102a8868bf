# What the scripts share. It has no #! line, so it isn't run as a test.

# Checks that the report in the file out has this text, however widely its columns are spaced.
expect_row() {
  tr -s ' ' < out | grep -qF -- "$1" || { echo "expected '$1' in: $(cat out)"; exit 1; }
}
