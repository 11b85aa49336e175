# renderer.sh [BYTES] writes as many pages as the customer's name says, and fails if that's no
# number. BYTES pads the first page. Without it, this needs nothing on the PATH.
read -r row
account=${row#*\"account\":\"}
pages=${row#*\"name\":\"}
pages=${pages%%\"*}
case $pages in *[!0-9]*) exit 3 ;; esac

[ $# = 0 ] || head -c "$1" /dev/zero | tr '\0' x
page=0
while [ $((page += 1)) -le "$pages" ]; do printf '%s\f' $page; done
echo "end ${account%%\"*} $pages"
