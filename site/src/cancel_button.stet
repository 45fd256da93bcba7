import router

// Erases what was typed in the form that it's in, and goes back to the tender. A link wouldn't do,
// since the typing would be there the next time.
pub view CancelButton(id: Text) {
  <button
    type="button"
    on.click={
      form.reset()
      router.push("/tenders/{id}")
    }
  >
    "Cancel"
  </button>
}
