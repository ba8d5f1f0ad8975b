package warmup

// Measures a play's memory and time, in a process of its own.

import (
	"bytes"
	"encoding/gob"
	"fmt"
	"log"
	"os"
	"os/exec"
	"runtime"
	"strings"
	"testing"
	"time"
)

// trial is a plan to play in a process of its own, where no other test's memory is counted.
type trial struct {
	Plan    Plan
	Replays int
	// Go moves a goroutine between threads as it likes. This is the worst that it can do.
	OnNewThreads bool
}

type cost struct {
	Time   time.Duration // Of the first play.
	PeakKB int           // Of the first play.
	HeldKB int           // After the last, with each report dropped and collected.
}

func (c cost) String() string { return fmt.Sprintf("%v and %d MB", c.Time, c.PeakKB/1024) }

// costOf runs the test binary again, and TestMain plays the plan there.
func costOf(t *testing.T, trial trial) (measured cost) {
	t.Helper()
	var in, out bytes.Buffer
	if err := gob.NewEncoder(&in).Encode(trial); err != nil {
		t.Fatal(err)
	}
	child := exec.Command(os.Args[0])
	child.Env = append(os.Environ(), "WARMUP_MEASURE=1")
	child.Stdin, child.Stdout, child.Stderr = &in, &out, os.Stderr
	if err := child.Run(); err != nil {
		t.Fatal(err)
	}
	if err := gob.NewDecoder(&out).Decode(&measured); err != nil {
		t.Fatal(err)
	}
	return measured
}

func TestMain(m *testing.M) {
	if os.Getenv("WARMUP_MEASURE") == "" {
		os.Exit(m.Run())
	}
	var trial trial
	check(gob.NewDecoder(os.Stdin).Decode(&trial))
	check(gob.NewEncoder(os.Stdout).Encode(trial.measure()))
}

func (t trial) measure() cost {
	measured := cost{Time: t.play(), PeakKB: statusKB("VmHWM")}
	for range t.Replays {
		if t.OnNewThreads {
			onNewThread(func() { t.play() })
		} else {
			t.play()
		}
	}
	measured.HeldKB = statusKB("VmRSS")
	return measured
}

// play drops the report and collects it, and returns how long the play took.
func (t trial) play() time.Duration {
	_, took := timedPlay(t.Plan)
	runtime.GC()
	return took
}

// onNewThread leaves its thread alive, so that the next can't inherit its memory.
func onNewThread(work func()) {
	done := make(chan bool)
	go func() {
		runtime.LockOSThread()
		work()
		done <- true
		select {}
	}()
	<-done
}

func statusKB(field string) (size int) {
	status, err := os.ReadFile("/proc/self/status")
	check(err)
	_, rest, _ := strings.Cut(string(status), field+":")
	_, err = fmt.Sscan(rest, &size)
	check(err)
	return size
}

func check(err error) {
	if err != nil {
		log.Fatal(err)
	}
}
