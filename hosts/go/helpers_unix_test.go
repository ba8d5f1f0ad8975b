//go:build unix

package warmup

import (
	"syscall"
	"time"
)

// timedPlay plays a good plan. It counts the processor's time, so that other programs on the machine
// hardly change the answer.
func timedPlay(plan Plan) (*Report, time.Duration) {
	before := timeUsed()
	report := must(Play(plan))
	return report, timeUsed() - before
}

func timeUsed() time.Duration {
	var usage syscall.Rusage
	if err := syscall.Getrusage(syscall.RUSAGE_SELF, &usage); err != nil {
		panic(err)
	}
	return time.Duration(usage.Utime.Nano() + usage.Stime.Nano())
}
