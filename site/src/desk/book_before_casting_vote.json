{"filed":[{"id":1,"meeting":{"church":"St Aldhelm’s Free Church, Marlbrook","place":"The Vestry, Chapel Lane","date":"2026-11-17","opened":1140,"closed":1260,"chair":1,"secretary":"Miriam Lowe","constitution":{"source":"clause 14 of the Trust Deed of 1923","minimum":4,"share":"over_half","counts_abstentions":false,"requires_withdrawal":true,"notice":{"given":7},"property":{"source":"clause 22 of the Trust Deed of 1923","notice":{"given":10},"minimum":"blank","share":"two_thirds","majority":"two_thirds","support":"half"}},"notice_date":{"given":"2026-11-03"},"trustees":[{"id":1,"name":"Margaret Okafor","term_start":"2022-04-01","term_end":"2028-03-31","attendance":"present","breaks":[],"unread":[],"notice":"common","notice_date":"blank"},{"id":2,"name":"David Pryce","term_start":"2019-09-01","attendance":"present","breaks":[],"unread":[],"notice":"common","notice_date":"blank"},{"id":3,"name":"Helen Marsh","term_start":"2024-04-01","term_end":"2027-03-31","attendance":"present","breaks":[{"went_out":1170,"came_back":1196}],"unread":[],"notice":"common","notice_date":"blank"},{"id":4,"name":"Thomas Bell","term_start":"2025-04-01","term_end":"2028-03-31","attendance":"present","arrived":1164,"breaks":[],"unread":[],"notice":"common","notice_date":"blank"},{"id":5,"name":"Grace Adeyemi","term_start":"2024-04-01","term_end":"2027-03-31","attendance":"present","left":1228,"breaks":[],"unread":[],"notice":"common","notice_date":"blank"},{"id":6,"name":"Samuel Ito","term_start":"2026-04-01","term_end":"2029-03-31","attendance":"present","breaks":[{"went_out":1239,"came_back":1254}],"unread":[],"notice":"common","notice_date":"blank"},{"id":7,"name":"Ruth Calloway","term_start":"2025-04-01","term_end":"2028-03-31","attendance":"present","left":1237,"breaks":[],"unread":[],"notice":"common","notice_date":"blank"},{"id":8,"name":"Arthur Penrose","term_start":"2023-10-01","term_end":"2026-09-30","attendance":"present","breaks":[],"unread":[],"notice":"common","notice_date":"blank"},{"id":9,"name":"Joan Whitlock","term_start":"2024-04-01","term_end":"2027-03-31","attendance":"apologies","breaks":[],"unread":[],"notice":"waived","notice_date":"blank"}],"new_trustee":"","motions":[{"id":1,"title":"Accept the surveyor’s report","wording":"That the surveyor’s report of 2 November 2026, which values the church hall at £410,000, be accepted.","proposer":2,"seconder":7,"voted_at":1155,"majority":"simple","business":"ordinary","was_named_in_notice":false,"interests":[],"method":"by_totals","votes":[],"totals":{"in_favour":6,"against":0,"abstained":0,"unread":[]}},{"id":2,"title":"Sell the church hall","wording":"That the church hall at 12 Chapel Lane be sold to Marlbrook Homes Ltd for £425,000, and that any two trustees be authorised to sign the transfer.","proposer":1,"seconder":4,"voted_at":1188,"majority":"two_thirds","business":"property","was_named_in_notice":true,"interests":[[3,"Her brother is a director of the buyer"]],"method":"by_name","votes":[[1,"in_favour"],[2,"in_favour"],[4,"in_favour"],[6,"in_favour"],[5,"against"],[7,"abstained"]],"totals":{"in_favour":0,"against":0,"abstained":0,"unread":[]}},{"id":3,"title":"Lease the car park","wording":"That the car park be leased to Marlbrook Town Council for ten years at £3,000 a year.","proposer":4,"seconder":3,"voted_at":1209,"majority":"simple","business":"property","was_named_in_notice":true,"interests":[],"method":"by_name","votes":[[3,"in_favour"],[4,"in_favour"],[6,"in_favour"],[2,"against"],[5,"against"],[7,"against"],[1,"abstained"]],"totals":{"in_favour":0,"against":0,"abstained":0,"unread":[]}},{"id":4,"title":"Instruct solicitors","wording":"That Harcourt & Dean be instructed to act for the trustees in the sale of the hall.","proposer":2,"seconder":6,"voted_at":1228,"majority":"simple","business":"ordinary","was_named_in_notice":false,"interests":[],"method":"by_name","votes":[[1,"in_favour"],[2,"in_favour"],[3,"in_favour"],[4,"in_favour"],[5,"in_favour"],[6,"in_favour"],[7,"in_favour"]],"totals":{"in_favour":0,"against":0,"abstained":0,"unread":[]}},{"id":5,"title":"Mend the roof from the proceeds","wording":"That £60,000 of the proceeds be spent on the chapel roof, and that Ito & Sons be given the work.","proposer":3,"seconder":2,"voted_at":1247,"majority":"simple","business":"ordinary","was_named_in_notice":false,"interests":[[6,"He is a partner in Ito & Sons"]],"method":"by_name","votes":[[1,"in_favour"],[2,"in_favour"],[3,"in_favour"],[4,"in_favour"]],"totals":{"in_favour":0,"against":0,"abstained":0,"unread":[]}}]},"is_example":true}],"next_id":2}
