package lashbrow

// #cgo LDFLAGS: ${SRCDIR}/lib/liblashbrow.a
// #include <stdlib.h>
// #include "library.h"
import "C"

import (
	"context"
	_ "embed"
	"fmt"
	"runtime"
	"unsafe"
)

// Go's cache doesn't look at an archive in LDFLAGS. Embedding it makes Go notice each new build.
//
//go:embed lib/liblashbrow.a
var _ string

// A call that needs more memory than this fails, so that it can't take the service down with it.
const memoryLimit = 1 << 30

// A call is one use of the library, and owns all the memory that its results are in.
type call struct {
	encoder
	heap *C.lashbrow_Heap
}

func beginCall() *call {
	// The library keeps the cancel word, and the reason for a stop, for each thread.
	runtime.LockOSThread()
	// It keeps pointers to its heap, so that has to be in C's memory.
	heap := (*C.lashbrow_Heap)(C.calloc(1, C.sizeof_lashbrow_Heap))
	heap.limit = memoryLimit
	return &call{heap: heap}
}

func (c *call) end() {
	C.lashbrow_free_heap(c.heap)
	C.free(unsafe.Pointer(c.heap))
	c.Unpin()
	runtime.UnlockOSThread()
}

// stopped says why the library didn't return, or is nil if it did.
func stopped(status C.lashbrow_TryStatus) error {
	switch status {
	case C.lashbrow_RETURNED:
		return nil
	case C.lashbrow_OUT_OF_MEMORY:
		return fmt.Errorf("lashbrow: out of memory (a call may use %d MiB)", memoryLimit>>20)
	default:
		return fmt.Errorf("lashbrow: internal error: %s", C.GoString(C.lashbrow_stopped()))
	}
}

// cancelable runs a function of the library's, and stops it if ctx ends.
func cancelable(ctx context.Context, run func() C.lashbrow_TryStatus) error {
	if err := ctx.Err(); err != nil {
		return err
	}

	word := (*C.int32_t)(C.calloc(1, C.sizeof_int32_t))
	defer C.free(unsafe.Pointer(word))
	canceled := make(chan struct{})
	stop := context.AfterFunc(ctx, func() {
		C.lashbrow_cancel(word)
		close(canceled)
	})

	C.lashbrow_cancel_when(word)
	status := run()
	C.lashbrow_cancel_when(nil)
	if !stop() {
		<-canceled // The word can't be freed while another goroutine may still set it.
		C.lashbrow_cancel_clear(word)
	}

	if status == C.lashbrow_CANCELED {
		return ctx.Err()
	}
	return stopped(status)
}

func (c *call) problem(problem *C.lashbrow_Problem) error {
	var message C.lashbrow_Text
	if err := stopped(C.lashbrow_try_problem_message(c.heap, problem, &message)); err != nil {
		return err
	}
	kind := ErrInvalid
	if problem.kind == C.lashbrow_Problem_needs_skin_test || problem.kind == C.lashbrow_Problem_needs_new_tests {
		kind = ErrNeedsSkinTest
	}
	return fmt.Errorf("%w: %s", kind, decodeText(message))
}
