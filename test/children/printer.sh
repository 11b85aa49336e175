# Confirms each of renderer.sh's pieces as soon as it has read it, unless it's given a trouble:
#   printer.sh quits PIECES CODE  prints that many pieces, and exits with that code
#   printer.sh jams HOUSEHOLD     exits with 1 once it has read that household's piece
#   printer.sh miscounts          reports sheet 3 of a piece, and then confirms one too few
printed=0
until [ "$1 $2" = "quits $printed" ]; do
  echo ready
  read -r word id tray sheets bytes || exit 0
  read -r sides
  [ "$1 $2" != "jams $id" ] || exit 1
  if [ "$1" = miscounts ]; then echo "sheet $id 3"; sheets=$((sheets - 1)); fi
  echo "done $id $sheets"
  printed=$((printed + 1))
done
exit "$3"
