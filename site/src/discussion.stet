// The remarks under a subject.
import avatar { Avatar }
import widgets/dialog
import widgets/relative_time { RelativeTime }
import ../../src/remarks { ListedRemark }

pub view Discussion(number: Int, listed: [ListedRemark], is_under_consideration: Bool) {
  <div class="stack discussion">
    <h2>"Discussion"</h2>
    if listed.is_empty() {
      <p class="muted">
        "Nobody has said anything yet."
        if is_under_consideration { " Speak up for it, or suggest another year." }
      </p>
    }
    for remark in listed { <RemarkRow number={number} remark={remark}/> }
    <form
      key={number}
      on.submit={
        await Server.remarks.add(number, form)
        form.reset()
      }
    >
      <textarea name="text" aria-label="Your remark" placeholder="Add a remark" required></textarea>
      <button>"Post"</button>
    </form>
  </div>
}

view RemarkRow(number: Int, remark: ListedRemark) {
  <article class="remark">
    <Avatar name={remark.author}/>
    <div>
      <b>{remark.author}</b>
      " "
      <small class="muted"><RelativeTime at={remark.at} is_past={true}/></small>
      <p>{remark.text}</p>
    </div>
    if remark.may_delete {
      <button
        class="ghost small"
        aria-label="Delete {remark.author}'s remark"
        on.click={
          if await dialog.confirm(
            "Delete this remark?",
            accept: "Delete it",
            is_destructive: true,
          ) {
            await Server.remarks.delete(number, remark.id)
          }
        }
      >
        "Delete"
      </button>
    }
  </article>
}
