// Desk is a small caller. It shows the order for one morning's sick call, and works down it while
// you type each person's answer.
package main

import (
	"bufio"
	"errors"
	"fmt"
	"io"
	"log"
	"os"
	"slices"
	"strings"

	"relief"
)

func main() {
	log.SetFlags(0)
	request := sickCall()
	if err := findCover(&request, bufio.NewScanner(os.Stdin), os.Stdout); err != nil {
		log.Fatal(err)
	}
}

// findCover asks for a new order after each refusal, since one person may be in several calls.
func findCover(request *relief.Request, answers *bufio.Scanner, out io.Writer) error {
	order, err := relief.CallOrder(*request)
	if err != nil {
		return err
	}
	recordAbsence(request, order) // They're away however the calls end.
	show(order, out)

	for len(order.Calls) > 0 {
		call := order.Calls[0]
		isAgreed, err := makeCall(request, call, answers, out)
		if err != nil {
			return err
		}
		if isAgreed {
			recordCover(request, call)
			fmt.Fprintf(out, "%s covers %s.\n", call.Person, request.Vacancy.Crew)
			return nil
		}
		if order, err = relief.CallOrder(*request); err != nil {
			return err
		}
	}
	fmt.Fprintln(out, "Nobody is left to call.")
	return nil
}

func show(order relief.Order, out io.Writer) {
	for i, call := range order.Calls {
		fmt.Fprintf(out, "%d. %s\n", i+1, call.Explanation)
	}
	fmt.Fprintln(out, "Passed over:")
	for _, skip := range order.Skipped {
		fmt.Fprintf(out, "- %s\n", skip.Explanation)
	}
}

// makeCall asks everyone in a call, and records any offer or refusal. Nobody moves until all agree.
func makeCall(request *relief.Request, call relief.Call, answers *bufio.Scanner, out io.Writer) (bool, error) {
	// Overtime is offered last, so that nobody is charged with an offer for a chain that has failed.
	steps := call.Steps
	if len(steps[0].Overtime) > 0 {
		steps = slices.Concat(steps[1:], steps[:1])
	}
	for _, step := range steps {
		asked := hoursAsked(step)
		question := fmt.Sprintf("Will %s work on %s from %s to %s?", step.Person, step.To.Crew,
			asked.Start.Format("15:04"), asked.End.Format("15:04"))
		isYes, err := ask(question, answers, out)
		if err != nil {
			return false, err
		}
		person := personOf(request, step.Person)
		person.OvertimeOffers = append(person.OvertimeOffers, step.Overtime...)
		if !isYes {
			request.Vacancy.Declined = append(request.Vacancy.Declined, step.Person)
			return false, nil
		}
	}
	return true, nil
}

// hoursAsked is a step's time in the seat, and any more that it takes to make up a call-out.
func hoursAsked(step relief.Step) relief.Period {
	asked := step.Period
	for _, overtime := range step.Overtime {
		if overtime.End.After(asked.End) {
			asked.End = overtime.End
		}
	}
	return asked
}

func ask(question string, answers *bufio.Scanner, out io.Writer) (bool, error) {
	for {
		fmt.Fprintln(out, question, "(y/n)")
		if !answers.Scan() {
			return false, errors.Join(errors.New("no answer was given"), answers.Err())
		}
		switch strings.ToLower(strings.TrimSpace(answers.Text())) {
		case "y", "yes":
			return true, nil
		case "n", "no":
			return false, nil
		}
	}
}
