// Tells the manager what a change did to her plan.
import ./rules/nursery { Sowing }
import ./rules/outlook { Outlook }
import ./rules/plan { Plan }
import ./words

pub type Summary { sowings: List<Sowing>, most_missing: Int }

pub fn Summary.of(plan: Plan, outlooks: [Outlook]) -> Summary {
  Summary { sowings: plan.proposed.map(Sowing.of), most_missing: outlook.most_missing(outlooks) }
}

fn Summary.bags(self) -> Int { @sowings.sum(sowing => sowing.bags) }

pub fn Summary.news_since(self, earlier: Summary) -> Text {
  more = @bags() - earlier.bags()
  var news: Text = if @sowings == earlier.sowings {
    "The sowings stay as they were."
  } else if more == 0 {
    "The sowings have moved."
  } else {
    "That leaves {words.bags(more.abs())} {if more > 0 { "more" } else { "fewer" }} to sow."
  }

  if @most_missing != earlier.most_missing {
    (was, now) = (words.number(earlier.most_missing), words.number(@most_missing))
    news.add(" The worst shortfall goes from {was} to {now}.")
  }

  news
}
