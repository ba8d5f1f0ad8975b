package warmup

// glibc keeps freed memory for the thread that used it, and Go runs each play on whichever thread
// is free. So left alone, a process would come to hold a play's memory for every thread.

/*
#include <stdlib.h>

#ifdef __GLIBC__
#include <malloc.h>

// malloc_trim passes over the free space at the end of a thread's memory, and unless there's a limit
// on that, glibc lets it grow to 64 MB. Setting one also fixes the size at which a block gets pages
// of its own, and its default is low enough to slow small plans down.
static void limit_kept_memory(void) {
	mallopt(M_TRIM_THRESHOLD, 1 << 20);
	mallopt(M_MMAP_THRESHOLD, 4 << 20);
}

static void return_freed_memory(void) { malloc_trim(0); }
#else
static void limit_kept_memory(void) {}
static void return_freed_memory(void) {}
#endif
*/
import "C"

import "time"

func init() { C.limit_kept_memory() }

// returnFreedMemory gives the system what a play has freed. A very short play has used a few
// megabytes at most, and would be slowed by giving them back and asking for them again.
func returnFreedMemory(playBegan time.Time) {
	if time.Since(playBegan) > 10*time.Millisecond {
		C.return_freed_memory()
	}
}
