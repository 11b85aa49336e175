# Confirms each of renderer.sh's pieces as soon as it has read it, unless it's given a trouble:
#   printer.sh quits PIECES CODE  prints that many pieces, and exits with that code
#   printer.sh jams HOUSEHOLD     exits with 1 once it has read that household's piece
printed=0
until [ "$1 $2" = "quits $printed" ]; do
  echo ready
  read -r word id tray sheets bytes || exit 0
  read -r sides
  [ "$1 $2" != "jams $id" ] || exit 1
  echo "done $id $sheets"
  printed=$((printed + 1))
done
exit "$3"
