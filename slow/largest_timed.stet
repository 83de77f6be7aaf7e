// The largest series again, with every race timed, a rating for each boat in each race, and time
// decisions. The gate doesn't run it. After `stet build`, run it from the project's top:
//   DATA=$(mktemp -d) PROGRAM=tmp/main PORT=8090 URL=http://127.0.0.1:8090 \
//     stet run slow/largest_timed.stet
import ../test/largest

fn main() { largest.run_series(:timed) }
