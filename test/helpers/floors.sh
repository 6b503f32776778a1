# Prints a plan with eight bells and this many floors, each of which has four rooms.
inn_with_floors() {
  echo 'bells: C5 D5 E5 F5 G5 A5 B5 C6'
  for floor in $(seq "$1"); do
    echo "room ${floor}A: urgent"
    echo "room ${floor}B: normal"
    echo "room ${floor}C: normal"
    echo "room ${floor}D: calm"
  done
}
