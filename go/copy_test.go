package lashbrow

// These tests walk the types by reflection, so that they cover a field that's added later, whether
// in Go or in Stet.

import (
	"errors"
	"fmt"
	"math/rand"
	"reflect"
	"strings"
	"testing"
	"time"
	"unsafe"
)

// everything has each type that's passed to the library.
type everything struct {
	Salon  Salon
	Visit  Visit
	Search Search
	Offer  Offer
}

func (all everything) encode(e *encoder) []any {
	return []any{e.salon(all.Salon), e.visit(all.Visit), e.search(all.Search), e.offer(all.Offer)}
}

// randomValues gives each field a valid value of its own, and each list `least` to 3 items.
func randomValues(seed int64, least int) (all everything) {
	random := rand.New(rand.NewSource(seed))
	var fill func(v reflect.Value)
	fill = func(v reflect.Value) {
		switch to := v.Addr().Interface().(type) {
		case *Span:
			start := random.Int63n(lastMinute)
			end := start + 1 + random.Int63n(lastMinute-start)
			*to = Span{time.Unix(start*60, 0).In(zone), time.Unix(end*60, 0).In(zone)}
		case *time.Duration:
			*to = time.Duration(1+random.Intn(100_000_000)) * time.Minute
		case *StepKind:
			*to = StepKind(random.Intn(2))
		case *bool:
			*to = random.Intn(2) == 0
		case *string:
			if random.Intn(8) > 0 {
				*to = fmt.Sprint(" Zoë\x00", random.Int(), " ")
			}
		case **int64:
			*to = []*int64{nil, cents(0), cents(random.Int63())}[random.Intn(3)]
		case *int, *int64:
			v.SetInt(1 + random.Int63n(1<<62))
		default:
			if v.Kind() == reflect.Slice {
				size := least + random.Intn(4-least)
				v.Set(reflect.MakeSlice(v.Type(), size, size))
			}
			eachPart(v, "", func(part reflect.Value, _ string) { fill(part) })
		}
	}
	fill(reflect.ValueOf(&all).Elem())
	all.Offer.StrandedMinutes -= 1 << 61 // It's the one number that may be negative.
	return all
}

// eachPart visits a slice's items or a struct's fields, and panics for any other kind of value.
func eachPart(v reflect.Value, path string, visit func(part reflect.Value, path string)) {
	if v.Kind() == reflect.Slice {
		for i := range v.Len() {
			visit(v.Index(i), fmt.Sprintf("%s[%d]", path, i))
		}
		return
	}
	for i := range v.NumField() {
		visit(v.Field(i), path+"."+v.Type().Field(i).Name)
	}
}

// fieldsOf has a C struct's fields, by their names in Go in lower case.
func fieldsOf(c reflect.Value) map[string]reflect.Value {
	fields := map[string]reflect.Value{}
	for i := range c.NumField() {
		switch name := strings.ReplaceAll(c.Type().Field(i).Name, "_", ""); name {
		case "": // Padding.
		case "minutes":
			fields["duration"] = c.Field(i)
		default:
			fields[name] = c.Field(i)
		}
	}
	return fields
}

// expectCopy reads what the library would, and compares it with what the caller passed.
func expectCopy(t *testing.T, path string, from, c reflect.Value) {
	expect := func(got, want any) {
		if got != want {
			t.Fatalf("%s: got %v, want %v", path, got, want)
		}
	}
	switch want := from.Interface().(type) {
	case time.Time:
		expect(c.Int()*60, want.Unix())
	case time.Duration:
		expect(time.Duration(c.Int())*time.Minute, want)
	case StepKind: // The cases are in the same order in Go and in Stet.
		expect(StepKind(c.Uint()), want)
	case bool:
		expect(c.Bool(), want)
	case *int64:
		expect(c.FieldByName("is_some").Bool(), want != nil)
		if want != nil {
			expect(c.FieldByName("value").Int(), *want)
		}
	case int, int64:
		expect(c.Int(), from.Int())
	case string:
		if isSome := c.FieldByName("is_some"); isSome.IsValid() {
			expect(isSome.Bool(), want != "")
			c = c.FieldByName("value")
		}
		expect(unsafe.String((*byte)(c.FieldByName("data").UnsafePointer()), c.FieldByName("size").Uint()), want)
		expect(c.FieldByName("capacity").IsZero(), true) // Otherwise the library would free Go's memory.
	default:
		if from.Kind() == reflect.Slice {
			expect(int(c.FieldByName("size").Uint()), from.Len())
			expect(c.FieldByName("capacity").IsZero(), true)
			data := c.FieldByName("data")
			items := reflect.SliceAt(data.Type().Elem(), data.UnsafePointer(), from.Len())
			for i := range from.Len() {
				expectCopy(t, fmt.Sprintf("%s[%d]", path, i), from.Index(i), items.Index(i))
			}
			return
		}
		fields := fieldsOf(c)
		expect(len(fields), from.NumField())
		eachPart(from, path, func(part reflect.Value, path string) {
			expectCopy(t, path, part, fields[strings.ToLower(path[strings.LastIndex(path, ".")+1:])])
		})
	}
}

func TestEveryFieldIsCopiedIn(t *testing.T) {
	for seed := range int64(300) {
		all := randomValues(seed, 0)
		var e encoder
		for i, c := range all.encode(&e) {
			from := reflect.ValueOf(all).Field(i)
			expectCopy(t, from.Type().Name(), from, reflect.ValueOf(c))
		}
		e.Unpin()
		if e.err != nil {
			t.Fatal(e.err)
		}
	}
}

// Since the copying in is right, a round trip shows that the copying out is.
func TestEveryFieldIsCopiedOut(t *testing.T) {
	for seed := range int64(300) {
		want := randomValues(seed, 0).Offer
		var e encoder
		got := decoder{zone}.offer(e.offer(want))
		e.Unpin()
		if !reflect.DeepEqual(got, want) {
			t.Fatalf("got  %v\nwant %v", got, want)
		}
	}
}

// The library's memory is freed as a call ends, so a result mustn't point into it.
func TestATextIsCopiedAndNotBorrowed(t *testing.T) {
	var e encoder
	defer e.Unpin()
	lent := e.text("window")
	if unsafe.Pointer(unsafe.StringData(decodeText(lent))) == unsafe.Pointer(lent.data) {
		t.Error("the text is shared")
	}
}

func badValuesFor(v reflect.Value, path string) []any {
	switch good := v.Interface().(type) {
	case Span:
		return []any{
			Span{good.Start, good.Start},
			Span{good.End, good.Start},
			Span{good.Start.Add(time.Second), good.End},
			Span{good.Start, good.End.Add(time.Nanosecond)},
			Span{at("1969-12-31 23:59"), good.End},
			Span{good.Start, at("9999-12-31 00:01").AddDate(0, 0, 1)},
		}
	case time.Duration:
		return []any{-time.Minute, good + time.Second}
	case StepKind:
		return []any{StepKind(2)}
	case string:
		return []any{"\xff"}
	case bool:
		return []any{}
	case int:
		return []any{0}
	case *int64:
		return []any{cents(-1)}
	case int64:
		if strings.HasSuffix(path, ".StrandedMinutes") {
			return []any{}
		}
		return []any{int64(-1)}
	}
	return nil
}

func TestABadValueIsRefusedInEveryField(t *testing.T) {
	all := randomValues(1, 2)
	var spoil func(v reflect.Value, path string)
	spoil = func(v reflect.Value, path string) {
		badValues := badValuesFor(v, path)
		if badValues == nil {
			eachPart(v, path, spoil)
			return
		}
		good := reflect.ValueOf(v.Interface())
		for _, bad := range badValues {
			v.Set(reflect.ValueOf(bad))
			var e encoder
			all.encode(&e)
			e.Unpin()
			if !errors.Is(e.err, ErrInvalid) {
				t.Errorf("%s = %v: got %v", path, bad, e.err)
			}
		}
		v.Set(good)
	}
	spoil(reflect.ValueOf(&all).Elem(), "")
}

func TestTheFirstAndLastMinutes(t *testing.T) {
	start, end := at("1970-01-01"), at("9999-12-31").AddDate(0, 0, 1)
	r := liftAndTint()
	r.Treatments = r.Treatments[:1]
	r.Window = Span{start, end}
	shifts := []Span{{start, start.Add(45 * time.Minute)}, {end.Add(-45 * time.Minute), end}}
	r.Technicians[0].Shifts = shifts
	offers, err := r.find(t.Context())
	if len(offers) != 2 || offers[0].Time != shifts[0] || offers[1].Time != shifts[1] {
		t.Errorf("got %v and %v", offers, err)
	}
}
