# In a helper, `sh save.sh NAME WORDS` saves those words as marks.
set -e
echo "$2" > "saving.$$"
"$GATEKEEPER" marks "$1" "saving.$$"
