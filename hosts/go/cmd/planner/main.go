// Planner compares ways for a shop to start a daily newsletter, by what each does to its receipts
// and password resets. Name some of the strategies to see only those.
package main

import (
	"bufio"
	"fmt"
	"io"
	"os"
	"slices"
	"strings"
	"text/tabwriter"

	"warmup"
)

func main() {
	if err := run(os.Stdout, os.Args[1:]); err != nil {
		fmt.Fprintln(os.Stderr, "planner:", err)
		os.Exit(1)
	}
}

func run(destination io.Writer, names []string) error {
	chosen, err := choose(names)
	if err != nil {
		return err
	}
	// This keeps the first error in writing, which Flush returns.
	out := bufio.NewWriter(destination)
	for _, strategy := range chosen {
		report, err := warmup.Play(strategy.plan())
		if err != nil {
			return err
		}
		fmt.Fprintf(out, "%s: %s\n%s\n\n", strategy.name, strategy.summary, verdict(report))
		printOutcomes(out, report)
		printAllowances(out, report)
		printTimelines(out, report)
	}
	fmt.Fprintln(out, "Each bar is half a day. A full one is full trust, or a wait of an hour or more.")
	return out.Flush()
}

func choose(names []string) ([]strategy, error) {
	if len(names) == 0 {
		return strategies, nil
	}
	var known []string
	for _, strategy := range strategies {
		known = append(known, strategy.name)
	}
	var chosen []strategy
	for _, name := range names {
		at := slices.Index(known, name)
		if at < 0 {
			return nil, fmt.Errorf("no strategy is named %q; try %s", name, strings.Join(known, ", "))
		}
		chosen = append(chosen, strategies[at])
	}
	return chosen, nil
}

func verdict(report *warmup.Report) string {
	if len(report.Holdups) == 0 {
		return "Newsletters never delay urgent mail."
	}
	first := report.Holdups[0]
	day, minute := first.FirstMinute/warmup.Day+1, first.FirstMinute%warmup.Day
	return fmt.Sprintf("Newsletters begin to delay %s to %s on day %d at %02d:%02d.",
		kindNames[first.Kind], first.Provider, day, minute/warmup.Hour, minute%warmup.Hour)
}

var kindNames = [3]string{
	warmup.PasswordReset: "password resets", warmup.Receipt: "receipts", warmup.Newsletter: "newsletters",
}

func printOutcomes(out io.Writer, report *warmup.Report) {
	table := tabwriter.NewWriter(out, 0, 0, 2, ' ', tabwriter.AlignRight)
	fmt.Fprintln(table, "\tdelivered\tbounced\texpired\tqueued\tp95 wait\tlongest\tif no newsletters\t")
	for kind, outcome := range report.Outcomes {
		p95, longest := waits(outcome.Delay)
		_, longestAlone := waits(report.WithoutNewsletters[kind].Delay)
		fmt.Fprintf(table, "%s\t%d\t%d\t%d\t%d\t%s\t%s\t%s\t\n", kindNames[kind],
			outcome.Delivered, outcome.Bounced, outcome.Expired, outcome.Queued, p95, longest, longestAlone)
	}
	table.Flush()
	fmt.Fprintln(out)
}

func waits(delay *warmup.Delay) (p95, longest string) {
	if delay == nil {
		return "-", "-"
	}
	return fmt.Sprintf("%d min", delay.P95), fmt.Sprintf("%d min", delay.Longest)
}

// printAllowances prints nothing if no route has a ramp.
func printAllowances(out io.Writer, report *warmup.Report) {
	var lines strings.Builder
	for _, route := range report.Routes {
		if len(route.Steps) > 0 {
			last := route.Steps[len(route.Steps)-1]
			fmt.Fprintf(&lines, "  %s ends at %d newsletters an hour, and %s.\n",
				route.Provider, last.Allowance, falls(route.Steps))
		}
	}
	if lines.Len() > 0 {
		fmt.Fprintln(out, &lines)
	}
}

// falls says how often an allowance fell.
func falls(steps []warmup.Step) string {
	count := 0
	for _, step := range steps {
		if step.Reason == warmup.Deferral || step.Reason == warmup.Bounces {
			count++
		}
	}
	switch count {
	case 0:
		return "never fell"
	case 1:
		return "fell once"
	case 2:
		return "fell twice"
	}
	return fmt.Sprintf("fell %d times", count)
}

// printTimelines draws a bar for each sample.
func printTimelines(out io.Writer, report *warmup.Report) {
	table := tabwriter.NewWriter(out, 0, 0, 2, ' ', 0)
	for _, route := range report.Routes {
		var trust, wait strings.Builder
		for _, sample := range route.Timeline {
			age := max(sample.Queues[warmup.PasswordReset].PeakAge, sample.Queues[warmup.Receipt].PeakAge)
			trust.WriteRune(bar(sample.Reputation))
			wait.WriteRune(bar(float64(age) / warmup.Hour))
		}
		fmt.Fprintf(table, "  %s\t%s\ttrust\t%s\n", route.Provider, route.Address, &trust)
		if route.Address == shop {
			fmt.Fprintf(table, "\t\turgent wait\t%s\n", &wait)
		}
	}
	table.Flush()
	fmt.Fprintln(out)
}

// bar returns a dot for 0, and otherwise a bar that's full only at 1 or more.
func bar(level float64) rune {
	if level == 0 {
		return '·'
	}
	bars := []rune("▁▂▃▄▅▆▇█")
	full := len(bars) - 1
	return bars[min(int(level*float64(full)), full)]
}
