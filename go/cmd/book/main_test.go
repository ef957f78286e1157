package main

import (
	"os"
	"os/exec"
	"strings"
	"testing"
)

func TestTheReadmeShowsThisProgramAndWhatItPrints(t *testing.T) {
	must := func(text []byte, err error) string {
		t.Helper()
		if err != nil {
			t.Fatal(err)
		}
		return string(text)
	}
	readme := must(os.ReadFile("../../../README.md"))
	if !strings.Contains(readme, "```go\n"+must(os.ReadFile("main.go"))+"```") {
		t.Error("README.md doesn't have main.go as it is now")
	}
	if printed := must(exec.Command("go", "run", ".").Output()); !strings.Contains(readme, "```text\n"+printed+"```") {
		t.Errorf("README.md doesn't have this output:\n%s", printed)
	}
}
