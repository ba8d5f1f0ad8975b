package warmup

import (
	"fmt"
	"os"
	"os/exec"
	"path/filepath"
	"strings"
	"testing"
)

// newCaller makes a module that's set up as README.md says, and returns its folder.
func newCaller(t *testing.T, library string, files map[string]string) string {
	folder := t.TempDir()
	files["go.mod"] = fmt.Sprintf("module caller\ngo 1.23\nrequire warmup v0.0.0\nreplace warmup => %q\n", library)
	for name, contents := range files {
		if err := os.WriteFile(filepath.Join(folder, name), []byte(contents), 0o644); err != nil {
			t.Fatal(err)
		}
	}
	return folder
}

func runGo(t *testing.T, folder string, arguments ...string) string {
	t.Helper()
	var errors strings.Builder
	command := exec.Command("go", arguments...)
	command.Dir, command.Stderr = folder, &errors
	output, err := command.Output()
	if err != nil {
		t.Fatalf("go %v: %v\n%s", arguments, err, &errors)
	}
	return string(output)
}

func TestTheReadmeExampleRunsWithAndWithoutVendoring(t *testing.T) {
	t.Parallel()
	_, section, _ := strings.Cut(string(must(os.ReadFile("../../README.md"))), "## Call it")
	blocks := strings.Split(section, "```")
	example, output := strings.TrimPrefix(blocks[1], "go\n"), strings.TrimPrefix(blocks[3], "text\n")
	caller := newCaller(t, must(os.Getwd()), map[string]string{"main.go": example})

	expectEqual(t, runGo(t, caller, "run", "."), output)
	runGo(t, caller, "mod", "vendor")
	expectEqual(t, runGo(t, caller, "run", "-mod=vendor", "."), output)
}

// The library is deleted once it's vendored, so the planner can't use any file that was left behind.
func TestAVendoredCopyIsAllThatACallerNeeds(t *testing.T) {
	t.Parallel()
	library := t.TempDir()
	if err := os.CopyFS(library, os.DirFS(".")); err != nil {
		t.Fatal(err)
	}
	files := map[string]string{}
	for _, path := range must(filepath.Glob("cmd/planner/*.go")) {
		files[filepath.Base(path)] = string(must(os.ReadFile(path)))
	}
	caller := newCaller(t, library, files)

	runGo(t, caller, "mod", "vendor")
	if err := os.RemoveAll(library); err != nil {
		t.Fatal(err)
	}
	expectEqual(t, runGo(t, caller, "run", "-mod=vendor", "."), runGo(t, ".", "run", "./cmd/planner"))
}
