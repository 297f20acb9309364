// A correction that was judged and caught nothing.
import ./span { Span }

// The span is that of its words, in the text that the reader sees now.
pub data FalseAlarm { span: Span, typed: Text }
