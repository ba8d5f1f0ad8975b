package main

import (
	"errors"
	"slices"
	"strings"
	"testing"

	"warmup"
)

func TestEachStrategyAccountsForAllItsMail(t *testing.T) {
	for _, strategy := range strategies {
		report, err := warmup.Play(strategy.plan())
		if err != nil {
			t.Fatal(err)
		}
		for kind, perDay := range [3]int{1000, 5000, subscribers} {
			got := report.Outcomes[kind]
			if got.Queued+got.Delivered+got.Bounced+got.Expired != days*perDay {
				t.Errorf("%s: %s come to %+v, and not %d", strategy.name, kindNames[kind], got.Tally, days*perDay)
			}
		}
	}
}

func TestASlowerStartDelaysUrgentMailLater(t *testing.T) {
	var out strings.Builder
	if err := run(&out, nil); err != nil {
		t.Fatal(err)
	}
	for _, want := range []string{
		"shop's address\nNewsletters begin to delay password resets to Coldmail on day 1 at 09:31.",
		"doubling every day\nNewsletters begin to delay receipts to Coldmail on day 3 at 09:18.",
		"more every day\nNewsletters begin to delay receipts to Coldmail on day 12 at 09:12.",
		"a minute\nNewsletters never delay urgent mail.",
	} {
		if !strings.Contains(out.String(), want) {
			t.Errorf("%q isn't in:\n%s", want, &out)
		}
	}
}

func TestARampSavesNearlyAllTheResets(t *testing.T) {
	chosen, err := choose([]string{"ramp"})
	if err != nil {
		t.Fatal(err)
	}
	report, err := warmup.Play(chosen[0].plan())
	if err != nil {
		t.Fatal(err)
	}
	want := warmup.Tally{Delivered: 1_238_494, Bounced: 12_509, Expired: 428_997}
	if got := report.Outcomes[warmup.Newsletter].Tally; got != want {
		t.Errorf("the newsletters come to %+v, and not %+v", got, want)
	}
	if got := report.Outcomes[warmup.PasswordReset].Expired; got != 6 {
		t.Errorf("%d resets expire, and not 6", got)
	}
}

func TestOnlyTheRampPrintsAllowances(t *testing.T) {
	var out strings.Builder
	if err := run(&out, nil); err != nil {
		t.Fatal(err)
	}
	want := `
  Bigbox ends at 5000 newsletters an hour, and never fell.
  Coldmail ends at 702 newsletters an hour, and fell 3 times.
  Tinypost ends at 2042 newsletters an hour, and fell twice.
`
	others, ramp, _ := strings.Cut(out.String(), "\nramp: ")
	if !strings.Contains(ramp, want) || strings.Contains(others, "an hour, and") {
		t.Errorf("only the ramp should have %s in:\n%s", want, &out)
	}
}

func TestBouncesCountAsAFall(t *testing.T) {
	steps := []warmup.Step{{Reason: warmup.Start}, {Reason: warmup.Growth}, {Reason: warmup.Bounces}}
	if got := falls(steps); got != "fell once" {
		t.Errorf("got %q", got)
	}
}

func TestNearlyFullTrustIsNotAFullBar(t *testing.T) {
	if got := bar(0.88); got == '█' {
		t.Errorf("88%% of full trust is drawn as %c", got)
	}
}

func TestBarsMeanWhatTheLegendSays(t *testing.T) {
	marks := []rune("·▁▂▃▄▅▆▇█")
	previous := 0
	for thousandths := range 2000 {
		mark := bar(float64(thousandths) / 1000)
		height := slices.Index(marks, mark)
		if (mark == '·') != (thousandths == 0) || (mark == '█') != (thousandths >= 1000) {
			t.Fatalf("%d thousandths is drawn as %c", thousandths, mark)
		}
		if height != previous && height != previous+1 {
			t.Fatalf("%c follows %c at %d thousandths", mark, marks[previous], thousandths)
		}
		previous = height
	}
}

func TestUnknownStrategy(t *testing.T) {
	var out strings.Builder
	err := run(&out, []string{"blast", "hasty"})
	want := `no strategy is named "hasty"; try blast, double, gentle, steady, separate, ramp`
	if err == nil || err.Error() != want || out.Len() > 0 {
		t.Errorf("got %v, after printing %q", err, &out)
	}
}

var errFull = errors.New("the disk is full")

// smallDisk fails once it has been given more bytes than it has room for.
type smallDisk struct{ room int }

func (d *smallDisk) Write(data []byte) (int, error) {
	written := min(len(data), d.room)
	d.room -= written
	if written < len(data) {
		return written, errFull
	}
	return written, nil
}

func TestOutputThatIsCutShortIsAnError(t *testing.T) {
	var whole strings.Builder
	if err := run(&whole, []string{"gentle"}); err != nil {
		t.Fatal(err)
	}
	for _, room := range []int{0, whole.Len() / 2, whole.Len() - 1} {
		if err := run(&smallDisk{room}, []string{"gentle"}); !errors.Is(err, errFull) {
			t.Errorf("got %v, with room for %d of %d bytes", err, room, whole.Len())
		}
	}
}
