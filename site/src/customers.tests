// Each customer's order, by name, with its mattress fed the usual way.
import ./orders { Customer, Order }

fn order_for(customer: Customer) -> Order {
  orders.book.first_where(order => order.customer == customer) else panic("there's no such order")
}

pub const frank = order_for(:dachshund)
pub const marmalade = order_for(:cat)
pub const monty = order_for(:python)
pub const gloria = order_for(:giraffe)
pub const clive = order_for(:crocodile)
pub const ember = order_for(:dragon)
