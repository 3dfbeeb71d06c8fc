# Scripts source this from the package's folder. It leaves them in a temporary, empty program that
# has added the package, with the package's folder in $package.

package=$PWD
folder=$(mktemp -d)
trap 'rm -rf "$folder"' EXIT
cd "$folder"
stet new . tool empty
stet add "$package" scope/passages
