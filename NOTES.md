# Notes

## Open questions about the spec
- **What is a season?** Here it's a calendar half-year in UTC, from January or from July.
- **Which rivals are "otherwise equal"?** Here it's those who have had to wait for as many
  styles since their last first look.
  The rule then has no exception: a boutique waits for a rival with a better claim, even while that
  rival is itself waiting for a third. That makes some waves smaller than they could be.
- **What if two boutiques become rivals during a preview?** Here one of the two previews ends at once.
- **Does a confirmed exclusive end a rival's current preview?** The spec only names later waves. Here
  it does, since the style is no longer on offer to that rival.

## Rules that must always hold
1. The shop across the street never has a preview of a style while I have it.
2. Other buyers never see my replies, or learn who I am.
3. If my rival and I have waited alike, and I've had fewer first looks this season, I go first.
4. If I've had to wait, I go ahead of the rival who had the first look.
5. Once my exclusive is confirmed, no rival of mine is offered the style.
6. Every style that suits my shop reaches me in the end, unless a rival has it exclusively.
