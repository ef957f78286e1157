// Package lashbrow finds appointment times for several beauty treatments in one visit.
//
// It keeps no state, and any number of goroutines may call it at once.
package lashbrow

// #include "library.h"
import "C"

import (
	"context"
	"errors"
	"fmt"
	"unsafe"
)

// Test for these with errors.Is. Each error's text has the details.
var (
	// ErrInvalid means that an argument is out of range, or contradicts another.
	ErrInvalid = errors.New("lashbrow: invalid request")
	// ErrNeedsSkinTest means that a test that the visit needs isn't valid anywhere in the window,
	// or that there are no offers, but would be if each such test were valid for the whole window.
	ErrNeedsSkinTest = errors.New("lashbrow: skin test needed")
	// ErrCannotBook means that an offer breaks a rule, usually because its time has been taken.
	ErrCannotBook = errors.New("lashbrow: the offer can't be booked")
)

// FindOffers returns the shortest way to do the visit from each start time, with staff whom the client
// accepts. Those that strand the fewest minutes come first, then the shortest, then the earliest.
// They're alternatives, and may overlap one another. No offers and no error means that there's no
// room within the client's wishes, even with new skin tests.
//
// An offer that starts less than search.Spacing from a better one that was chosen is passed over,
// and is returned only if the list would otherwise be short.
//
// The work grows exponentially with the number of treatments, so give ctx a deadline.
func FindOffers(ctx context.Context, salon Salon, visit Visit, search Search) ([]Offer, error) {
	c := beginCall()
	defer c.end()
	cSalon, cVisit, cSearch := c.salon(salon), c.visit(visit), c.search(search)
	if c.err != nil {
		return nil, c.err
	}

	var result C.lashbrow_OfferListOrProblem
	err := cancelable(ctx, func() C.lashbrow_TryStatus {
		return C.lashbrow_try_find_offers(c.heap, &cSalon, &cVisit, &cSearch, &result)
	})
	if err != nil {
		return nil, err
	}
	if result.kind == C.lashbrow_OfferListOrProblem_failed {
		return nil, c.problem((*C.lashbrow_Problem)(unsafe.Pointer(&result.anon0)))
	}

	offers := (*C.lashbrow_OfferList)(unsafe.Pointer(&result.anon0))
	return decodeAll(offers.data, offers.size, decoder{search.Window.Start.Location()}.offer), nil
}

// CheckOffer returns nil if the offer can be booked. Call it with the latest calendar, under the
// same lock or transaction that saves the appointment, since another client may have taken the time.
func CheckOffer(ctx context.Context, salon Salon, visit Visit, offer Offer) error {
	c := beginCall()
	defer c.end()
	cSalon, cVisit, cOffer := c.salon(salon), c.visit(visit), c.offer(offer)
	if c.err != nil {
		return c.err
	}

	var result C.lashbrow_BreachOrNoneOrProblem
	err := cancelable(ctx, func() C.lashbrow_TryStatus {
		return C.lashbrow_try_check_offer(c.heap, &cSalon, &cVisit, &cOffer, &result)
	})
	if err != nil {
		return err
	}
	if result.kind == C.lashbrow_BreachOrNoneOrProblem_failed {
		return c.problem((*C.lashbrow_Problem)(unsafe.Pointer(&result.anon0)))
	}

	breach := (*C.lashbrow_BreachOrNone)(unsafe.Pointer(&result.anon0))
	if !breach.is_some {
		return nil
	}
	var message C.lashbrow_Text
	if err := stopped(C.lashbrow_try_breach_message(c.heap, breach.value, &message)); err != nil {
		return err
	}
	return fmt.Errorf("%w: %s", ErrCannotBook, decodeText(message))
}
