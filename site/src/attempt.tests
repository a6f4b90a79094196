import ./library
import ./search { search }

test "a notebook comes back as it was saved" (number: library.Number) {
  notebook = search(library.story(number).morning)
  expect Attempt.of(notebook).restore(notebook.morning) == notebook
}

test "a forged answer isn't believed" {
  expect Attempt { answer: [9] }.restore(library.story(1).morning).answer is none
}
