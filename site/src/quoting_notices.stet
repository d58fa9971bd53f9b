import notices { Notices }
import ./typed_text { TypedQuote }

// Draws those of Stet's own notices that quote what someone typed, so that the quote can have its
// own direction. Stet still draws the rest.
pub view QuotingNotices(status: Bool = false, ...div) {
  <Notices status={status} ...>
    view show(notice) {
      if notice.text.cut_text("“") is (before, some(rest))
          and rest.cut_last_text("”") is (quote, some(after)) {
        <p>{before}<TypedQuote text={quote}/>{after}</p>
        <div class="row"><notices.Buttons notice={notice}/></div>
      }
    }
  </Notices>
}
