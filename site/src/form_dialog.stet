import widgets/dialog

// A dialog round a short form, which draws its own `FormButtons`.
pub view FormDialog(title: Str, on.close, children: view()) {
  <dialog.Dialog aria-label={title} class="form-dialog" on.close={on.close()}>
    <h2>{title}</h2>
    children()
  </dialog.Dialog>
}

pub view FormButtons(accept: Str, is_destructive: Bool = false, on.close) {
  <footer>
    <button type="button" on.click={on.close()}>"Go back"</button>
    <button class={if is_destructive { "danger" } else { "primary" }}>
      {accept}
    </button>
  </footer>
}

pub view ReasonField(label: Str = "Reason") {
  <div>
    <label>
      {label}
      <textarea name="reason" rows="3"></textarea>
      <small>"Every builder will see this."</small>
    </label>
  </div>
}
