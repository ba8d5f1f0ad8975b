// Package warmup plays an outgoing mail queue against invented mailbox providers, to show when
// newsletters begin to delay receipts and password resets. It never sends any mail.
package warmup

// #cgo LDFLAGS: ${SRCDIR}/lib/libwarmup.a
// #include <stdlib.h>
// #include "lib/warmup.h"
import "C"

import (
	"embed"
	"errors"
	"fmt"
	"runtime"
	"time"
	"unsafe"
)

// Nothing reads this, and the linker leaves it out. It makes `go mod vendor` copy the folder, and
// Go's build cache notice when a file in it changes.
//
//go:embed lib
var _ embed.FS

// ErrInvalidPlan is wrapped by each error that's the plan's fault.
var ErrInvalidPlan = errors.New("invalid plan")

// Play plays the plan minute by minute, and reports what became of its mail. The same plan always
// gives the same report. Any number of goroutines may call it at once.
func Play(plan Plan) (*Report, error) {
	var encoder encoder
	defer encoder.pinner.Unpin()
	input := encoder.plan(plan)
	if encoder.err != nil {
		return nil, encoder.err
	}

	// The reason that a call stopped is kept by its thread.
	runtime.LockOSThread()
	defer runtime.UnlockOSThread()

	// This runs once the heap below has been freed.
	defer returnFreedMemory(time.Now())

	// The library points into its heap, which therefore has to be in C's memory. Freeing the heap
	// frees the result.
	heap := (*C.warmup_Heap)(C.calloc(1, C.sizeof_warmup_Heap))
	if heap == nil {
		return nil, errors.New("out of memory")
	}
	defer C.free(unsafe.Pointer(heap))
	defer C.warmup_free_heap(heap)

	var result C.warmup_ReportOrPlanError
	if C.warmup_try_play(heap, &input, &result) != C.warmup_RETURNED {
		return nil, stopped()
	}
	if result.kind == C.warmup_ReportOrPlanError_ok {
		return decodeReport((*C.warmup_Report)(unsafe.Pointer(&result.anon0))), nil
	}

	var message C.warmup_Text
	failure := (*C.warmup_PlanError)(unsafe.Pointer(&result.anon0))
	if C.warmup_try_PlanError_message(heap, failure, &message) != C.warmup_RETURNED {
		return nil, stopped()
	}
	return nil, fmt.Errorf("%w: %s", ErrInvalidPlan, decodeText(message))
}

func stopped() error {
	return fmt.Errorf("the run stopped: %s", C.GoString(C.warmup_stopped()))
}
