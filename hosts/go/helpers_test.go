package warmup

// The checks that the other test files share.

import (
	"errors"
	"reflect"
	"testing"
)

func must[T any](value T, err error) T {
	if err != nil {
		panic(err)
	}
	return value
}

func mustPlay(t *testing.T, plan Plan) *Report {
	t.Helper()
	report, err := Play(plan)
	if err != nil {
		t.Fatal(err)
	}
	return report
}

func expectEqual[T any](t *testing.T, got, want T) {
	t.Helper()
	if !reflect.DeepEqual(got, want) {
		t.Errorf("got %+v, want %+v", got, want)
	}
}

// expectRefused checks that Play blames the plan, and names just this fault.
func expectRefused(t *testing.T, plan Plan, fault string) {
	t.Helper()
	if _, err := Play(plan); !errors.Is(err, ErrInvalidPlan) || err.Error() != "invalid plan: "+fault {
		t.Errorf("got %v, want %s", err, fault)
	}
}
